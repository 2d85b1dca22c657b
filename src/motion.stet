// What the sensor in the racket's handle records.

// The first three channels are acceleration, at 512 counts to a g: along the handle, across the
// strings and through them. The last three are rotation about those axes, at 4 counts to a degree a
// second. In those units a stroke moves both sensors about as much, so one scale suits all six.
pub const channels = 6

// The sensor has 15 bits, so the difference of two readings fits in an i16.
pub const max_reading = 16_383

pub type Reading = i16 where -max_reading <= it <= max_reading
pub type Sample = [Reading; channels]

// The widest vector has 64 bytes. A loop that takes this many readings at a time is compiled to
// work on whole vectors.
pub const vector_readings = 32

pub const samples_per_second = 100
pub const samples_per_minute = 60 * samples_per_second

// A session is simulated, stored and read in blocks of ten seconds.
pub const block_samples = 10 * samples_per_second
pub const blocks_per_minute = samples_per_minute / block_samples

// Swings are at least two seconds apart.
pub const max_block_swings = 5

pub type Kind = forehand | backhand | slice | volley | serve

// A swing that the simulator played. `contact` is the sample of its session at which it met the
// ball. `tempo` and `power` are percentages of the player's usual ones.
pub data Swing { kind: Kind, contact: Size, tempo: u8, power: u8 }

pub const block_readings = block_samples * channels

// `readings` has each sample's in turn. `swings` are those that met the ball during the block. They
// let a coach pick an example and check a search, but the search itself never looks at them.
pub data Block { readings: List<Reading>, swings: List<Swing> }
  where readings.size == block_readings and swings.size <= max_block_swings

pub fn Block.blank() -> Block {
  Block { readings: List.filled(block_readings, 0), swings: [] }
}

pub fn Block.of(samples: [Sample], take swings: List<Swing> = []) -> Block {
  require samples.size == block_samples, swings.size <= max_block_swings

  Block { readings: samples.flat_map(sample => sample.list()), swings }
}

pub fn Block.samples(self) -> List<Sample> {
  List.filled_by(block_samples, at => {
    var sample: Sample = [0; channels]
    sample.copy_from(@readings.chunk(at, channels))
    sample
  })
}
