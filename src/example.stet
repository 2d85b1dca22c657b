// The coach's example, in the forms that the stages need.
import ./batch { Batch }
import ./envelope { Span, blank_span, each_span }
import ./lanes { Frame, Point, first_lane, first_of, pair_of, pairs, products, second_of, spread }
import ./lanes { Costs, blank_frame, frame_of, no_costs, pairs, pairs_of }
import ./planes { Planes }
import ./sums { Length }

// The example's envelope at one position.
pub data Range { low: Point, high: Point }

// Returns the squared distance from the frame to the nearest point of the range.
pub inline fn Range.cost_to(self, frame: Frame) -> Costs {
  (low, high) = (spread(@low), spread(@high))
  gaps = frame_of(pair => Span { low: low[pair], high: high[pair] }.gaps_to(frame[pair]))
  products(no_costs, gaps, gaps)
}

// The squared distance from levels w to this sample's is |w|^2 + w . `doubled` + `power`.
// `doubled` is the sample's levels times -2.
pub data Column { doubled: Point, power: i32 }

// `band` is how many samples a window may run ahead of the example, or behind it.
pub type Example {
  pub readonly length: Length,
  pub readonly band: Size,
  pub readonly levels: List<Point>,
  pub readonly envelope: List<Range>,
  pub readonly columns: List<Column>,
} where levels.size == length and envelope.size == length and columns.size == length

// Returns none if the example is motionless, since it then has no shape to look for.
pub fn Example.new(planes: Planes, band: Size) -> Example? {
  length = Length(planes.size)
  batch = Batch.starting_at(planes, [0], length)
  if batch.scales.moving() & batch.occupied == 0 { return none }

  var frames = List.filled(length, blank_frame)
  batch.write_levels(0, edit frames)

  var envelope = List.filled(length, Range { low: [0; pairs], high: [0; pairs] })
  var suffixes = List.filled(2 * band + 1, blank_span)
  each_span(frames, band, edit suffixes, (pair, at, span) => {
    envelope[at].low[pair] = pairs_of(span.low)[0]
    envelope[at].high[pair] = pairs_of(span.high)[0]
  })

  Example { length, band, levels: frames.map(first_lane), envelope, columns: frames.map(column_of) }
}

fn column_of(frame: Frame) -> Column {
  var doubled = first_lane(frame)
  for edit both in doubled { both = pair_of(-2 * first_of(both), -2 * second_of(both)) }
  Column { doubled, power: products(no_costs, frame, frame)[0] }
}
