// The shape of each kind of stroke, as a sum of smooth pulses on the sensor's channels.
import ./motion { Kind }

// The channels, in the sensor's order. The first three are in g, and the rest in degrees a second.
pub table Channel | counts_per_unit: F64 {
  along           | 512.0
  across          | 512.0
  through         | 512.0
  roll            | 4.0
  swing           | 4.0
  lift            | 4.0
}

// `peak` is in seconds from contact, and the pulse dies away `reach` seconds either side of it.
pub data Pulse { channel: Channel, peak: F64, reach: F64, height: F64 }

fn pulse(channel: Channel, peak: F64, reach: F64, height: F64) -> Pulse {
  Pulse { channel, peak, reach, height }
}

// Each list has the backswing, the drive through the ball, and then the follow-through.
pub fn pulses(kind: Kind) -> List<Pulse> {
  match kind {
    :forehand => [
      pulse(:swing, -0.40, 0.26, -330.0),
      pulse(:roll, -0.30, 0.22, -260.0),
      pulse(:lift, -0.22, 0.18, -210.0),
      pulse(:through, -0.12, 0.16, 5.0),
      pulse(:swing, -0.02, 0.20, 1250.0),
      pulse(:along, 0.00, 0.18, 11.0),
      pulse(:lift, 0.03, 0.18, 620.0),
      pulse(:across, -0.04, 0.14, 3.0),
      pulse(:roll, 0.13, 0.20, 780.0),
      pulse(:through, 0.15, 0.20, -4.0),
      pulse(:across, 0.24, 0.22, -2.2),
    ]
    :backhand => [
      pulse(:swing, -0.42, 0.26, 360.0),
      pulse(:roll, -0.32, 0.22, 220.0),
      pulse(:lift, -0.22, 0.18, -240.0),
      pulse(:through, -0.13, 0.17, -4.6),
      pulse(:swing, -0.02, 0.22, -1100.0),
      pulse(:along, 0.00, 0.19, 9.0),
      pulse(:lift, 0.05, 0.20, 560.0),
      pulse(:across, -0.04, 0.15, 2.8),
      pulse(:roll, 0.15, 0.22, -520.0),
      pulse(:through, 0.17, 0.22, 3.6),
      pulse(:across, 0.28, 0.22, -2.0),
    ]
    // A backhand that cuts down on the ball, and so the hardest stroke to tell from one.
    :slice => [
      pulse(:swing, -0.42, 0.26, 300.0),
      pulse(:lift, -0.34, 0.24, 280.0),
      pulse(:through, -0.13, 0.18, -3.6),
      pulse(:swing, -0.02, 0.23, -850.0),
      pulse(:along, 0.00, 0.20, 6.5),
      pulse(:lift, -0.02, 0.20, -380.0),
      pulse(:across, -0.08, 0.17, -2.2),
      pulse(:roll, 0.10, 0.24, -260.0),
      pulse(:through, 0.18, 0.22, 2.6),
      pulse(:across, 0.24, 0.22, 1.6),
    ]
    :volley => [
      pulse(:swing, -0.24, 0.16, -170.0),
      pulse(:through, -0.07, 0.10, 3.6),
      pulse(:swing, -0.01, 0.12, 480.0),
      pulse(:along, 0.00, 0.11, 2.4),
      pulse(:lift, 0.00, 0.13, -240.0),
      pulse(:through, 0.08, 0.11, -3.8),
      pulse(:roll, 0.06, 0.14, -120.0),
    ]
    :serve => [
      pulse(:lift, -0.48, 0.22, 380.0),
      pulse(:roll, -0.24, 0.16, -700.0),
      pulse(:lift, -0.24, 0.14, -520.0),
      pulse(:across, -0.12, 0.12, 7.0),
      pulse(:lift, -0.07, 0.13, 1300.0),
      pulse(:along, -0.01, 0.15, 17.0),
      pulse(:swing, 0.01, 0.13, 1200.0),
      pulse(:roll, 0.03, 0.12, 1600.0),
      pulse(:through, 0.12, 0.15, -6.0),
      pulse(:across, 0.24, 0.22, -3.0),
    ]
  }
}
