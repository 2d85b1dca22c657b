import ./motion { Sample, max_reading }
import ./plain_simulator

fn a_block() -> Block {
  block = copy plain_simulator.session(1, 1, 3)[1]
  expect block.swings.size > 0
  block
}

// The space isn't blank to begin with, since a caller's needn't be.
fn encoded(block: Block, number: Size) -> List<u8> {
  var bytes = List<u8>.filled(block_bytes, 0xff)
  encode_block(block, number, edit bytes)
  bytes
}

fn a_header() -> List<u8> {
  date = Date.of(2021, 1, 4) else panic("a real date")
  encode_header([Session { date, minutes: 10 }, Session { date, minutes: max_minutes }])
}

test "a header reads back" (sessions: List<Session>) {
  bytes = encode_header(sessions)
  expect header_bytes(bytes[..preamble_bytes]) == bytes.size
  expect decode_header(bytes) == sessions
}

test "a header's bytes stay as they are" {
  expect a_header()[..22]
    == concat(["RACKET01", [2, 0, 199, 72, 0, 0, 10, 0, 199, 72, 0, 0, 96, 234]])
}

test "a block reads back" {
  expect decode_block(encoded(a_block(), 7), 7, 1000) == a_block()
}

test "any readings and swings read back" (sample: Sample, kind: Kind, offset: u16, tempo: u8) {
  swing = Swing { kind, contact: 3000 + offset % 1000, tempo, power: 255 - tempo }
  block = Block.of(
    List.filled(block_samples, sample),
    List.filled(Int(tempo) % (max_block_swings + 1), swing),
  )

  expect decode_block(encoded(block, 3), 3, 3000) == block
}

test "a header with any bit flipped, or cut short anywhere, is refused" {
  for at in 0..a_header().size {
    expect decode_header(a_header()[..at]) is none
    for bit in 0..8 {
      var bytes = a_header()
      bytes[at] ^= u8(1) << bit
      expect decode_header(bytes) is none
    }
  }
}

test "a block with a changed byte is refused" {
  var bytes = encoded(a_block(), 7)
  bytes[each(0, 5001, swings_at - 1, swings_at, checksum_at - 1, block_bytes - 1)] ^= each(1, 128)
  expect decode_block(bytes, 7, 1000) is none
}

test "a block in the wrong place is refused" {
  expect decode_block(encoded(a_block(), 7), 8, 1000) is none
}

test "an impossible value is refused even under a good checksum" {
  (at, value) = each(
    (40, max_reading + 1),
    (42, -max_reading - 1),
    (6000, -32_768),
    (swings_at - 2, max_reading + 1),
    (swings_at, max_block_swings + 1),
    (swings_at + 1, Kind.all.size),
    (swings_at + 2, block_samples),
  )

  var bytes = encoded(a_block(), 7)
  bytes.store_le16(at, u16.wrap(value))
  bytes.store_le32(checksum_at, block_checksum(bytes[..checksum_at], 7))
  expect sound_readings(bytes, 7) is none
  expect decode_block(bytes, 7, 1000) is none
}
