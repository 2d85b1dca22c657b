// What the sensor in the racket's handle records.

// The first three channels are acceleration, at 512 counts to a g: along the handle, across the
// strings and through them. The last three are rotation about those axes, at 4 counts to a degree a
// second. In those units a stroke moves both sensors about as much, so one scale suits all six.
pub const channels = 6

// The sensor has 15 bits, so the difference of two readings fits in an i16.
pub const max_reading = 16_383

pub type Reading = i16 where -max_reading <= it <= max_reading
pub type Sample = [Reading; channels]
