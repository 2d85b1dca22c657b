// The bytes of an archive. Numbers are little-endian, and checksums are CRC-32C.
//
//   header  "RACKET01", the number of sessions (u16), the sessions, and a checksum (u32)
//   session its date in days from 1970 (u32), and its minutes (u16)
//   block   1,000 samples of six i16s, the number of swings (u8), five swings, and a checksum (u32)
//   swing   its kind (u8), its contact as a sample of the block (u16), its tempo and power (u8 each)
//
// Every session's blocks follow the header, in order. They're all one size, so any of them can be
// read directly. A block's checksum also covers its number, so one in the wrong place is noticed.
must not panic

import crc
import time { Date, DayNumber }
import ./motion { Block, Kind, Reading, Swing, block_readings, block_samples, channels }
import ./motion { max_block_swings, max_reading, vector_readings }

pub const magic = "RACKET01"

pub const max_sessions = 65_535
pub const max_minutes = 60_000

pub type Minutes = Int where 1 <= it <= max_minutes
pub data Session { date: Date, minutes: Minutes }

const checksum_bytes = 4
const session_bytes = 6
const sample_bytes = 2 * channels
const swing_bytes = 5

// This much of a header says how long the whole of it is.
pub const preamble_bytes = magic.size + 2

const swings_at = block_samples * sample_bytes
const checksum_at = swings_at + 1 + max_block_swings * swing_bytes
pub const block_bytes = checksum_at + checksum_bytes

pub fn encode_header(sessions: [Session]) -> List<u8> {
  require sessions.size <= max_sessions

  var bytes = copy magic.bytes
  bytes.put_le16(u16(sessions.size))
  for session in sessions {
    bytes.put_le32(u32.wrap(session.date.day_number()))
    bytes.put_le16(u16(session.minutes))
  }

  bytes.put_le32(crc.crc32c(0, bytes))
  bytes
}

// Returns none if the bytes don't begin as an archive does.
pub fn header_bytes(start: [u8]) -> Size? {
  if not start.starts_with(magic) { return none }
  preamble_bytes + Int(try start.le16(magic.size)) * session_bytes + checksum_bytes
}

// Returns none if the header is damaged.
pub fn decode_header(bytes: [u8]) -> List<Session>? {
  if header_bytes(bytes) != bytes.size { return none }
  end = bytes.size - checksum_bytes
  if crc.crc32c(0, bytes[..end]) != bytes.load_le32(end) { return none }

  var sessions = List<Session>()
  for entry in bytes[preamble_bytes..end].chunks(session_bytes) {
    day = try DayNumber.of(i32.wrap(try entry.le32(0)))
    minutes = try Minutes.of(try entry.le16(4))
    sessions.push(Session { date: Date.from_day_number(day), minutes })
  }

  sessions
}

fn block_checksum(contents: [u8], number: Size) -> u32 {
  crc.crc32c(crc.crc32c(0, u64(number).le_bytes()), contents)
}

// `number` counts the archive's blocks from 0.
pub simd fn encode_block(block: Block, number: Size, edit bytes: [u8]) {
  require bytes.size == block_bytes

  for at, reading in block.readings { bytes.store_le16(2 * at, u16.wrap(reading)) }

  bytes[swings_at..].fill(0)
  bytes[swings_at] = u8(block.swings.size)
  for slot, swing in block.swings {
    at = swings_at + 1 + slot * swing_bytes
    bytes[at] = u8(Int(swing.kind))
    bytes.store_le16(at + 1, u16(swing.contact % block_samples))
    bytes[at + 3] = swing.tempo
    bytes[at + 4] = swing.power
  }

  bytes.store_le32(checksum_at, block_checksum(bytes[..checksum_at], number))
}

// Returns the bytes of the block's readings, or none if any of the block is damaged.
pub simd fn sound_readings(bytes: [u8], number: Size) -> [u8]? {
  claim if result is not none { has_checksum(bytes, number) }
  claim if result is some(readings) { readings.size == swings_at and holds_readings(readings) }

  if bytes.size != block_bytes { return none }
  if bytes.load_le32(checksum_at) != block_checksum(bytes[..checksum_at], number) { return none }
  if not are_in_range(bytes[..swings_at]) { return none }

  swing_count = bytes[swings_at]
  if swing_count > max_block_swings { return none }
  for slot in 0..Int(swing_count) { _ = try decode_swing(bytes, slot, 0) }
  bytes[..swings_at]
}

spec fn has_checksum(bytes: [u8], number: Size) -> Bool {
  bytes.size == block_bytes
    and bytes.load_le32(checksum_at) == block_checksum(bytes[..checksum_at], number)
}

// Whether each two bytes are a number in the sensor's range.
pub spec fn holds_readings(bytes: [u8]) -> Bool {
  every at in 0..bytes.size / 2 { i16.wrap(bytes.load_le16(2 * at)).abs() <= max_reading }
}

const vector_bytes = 2 * vector_readings

inline fn are_in_range(readings: [u8]) -> Bool {
  require readings.size == swings_at
  claim if result { holds_readings(readings) }

  // A row fills a vector. The readings aren't a whole number of rows, so the last overlaps the one
  // before it.
  var furthest = [u16(0); vector_readings]
  for row in 0..swings_at.ceil_div(vector_bytes) {
    at = min(vector_bytes * row, swings_at - vector_bytes)
    for k in 0..vector_readings {
      furthest[k] = max(furthest[k], i16.wrap(readings.load_le16(at + 2 * k)).abs())
    }
  }

  var greatest: u16 = 0
  for k in 0..vector_readings { greatest = max(greatest, furthest[k]) }
  greatest <= max_reading
}

fn decode_swing(bytes: [u8], slot: Int, origin: u32) -> Swing? {
  require bytes.size == block_bytes, 0 <= slot < max_block_swings

  at = swings_at + 1 + slot * swing_bytes
  kind = try Kind.all.get(bytes[at])
  offset = Int(bytes.load_le16(at + 1))
  if offset >= block_samples { return none }
  Swing { kind, contact: origin + offset, tempo: bytes[at + 3], power: bytes[at + 4] }
}

// Returns none if the block is damaged. It begins at sample `origin` of its session.
pub fn decode_block(bytes: [u8], number: Size, origin: u32) -> Block? {
  claim if result is not none { has_checksum(bytes, number) }

  _ = try sound_readings(bytes, number)
  var readings = List<Reading>.filled(block_readings, 0)
  for at, edit reading in readings { reading = try Reading.of(i16.wrap(bytes.load_le16(2 * at))) }

  swing_count = bytes[swings_at]
  if swing_count > max_block_swings { return none }
  var swings = List<Swing>()
  for slot in 0..Int(swing_count) { swings.push(try decode_swing(bytes, slot, origin)) }
  Block { readings, swings }
}
