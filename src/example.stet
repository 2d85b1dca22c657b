// The coach's example, in the forms that the stages need.
import ./batch { Batch }
import ./envelope { Span, blank_span, each_span }
import ./lanes { Frame, Point, first_lane, first_of, pair_of, pairs, products, second_of, spread }
import ./lanes { blank_frame, no_costs }
import ./planes { Planes }
import ./sums { Length }

// One lane of a Span.
pub data Range { low: Point, high: Point }

pub inline fn Range.span(self) -> Span { Span { low: spread(@low), high: spread(@high) } }

// The squared distance from levels w to this sample's is |w|^2 + w . `doubled` + `power`.
// `doubled` is the sample's levels times -2.
pub data Column { doubled: Point, power: i32 }

// `band` is how many samples a window may run ahead of the example, or behind it.
pub type Example {
  pub readonly length: Length,
  pub readonly band: Size,
  pub readonly levels: List<Point>,
  pub readonly envelope: List<Range>,
  pub readonly columns: List<Column>,
} where levels.size == length and envelope.size == length and columns.size == length

// Returns none if the example is motionless, since it then has no shape to look for.
pub fn Example.new(planes: Planes, band: Size) -> Example? {
  length = Length(planes.size)
  batch = Batch.starting_at(planes, [0], length)
  if batch.scales.moving() & batch.occupied == 0 { return none }

  var frames = List.filled(length, blank_frame)
  batch.write_levels(0, edit frames)

  var envelope = List<Range>(), suffixes = List.filled(2 * band + 1, blank_span)
  each_span(frames, band, edit suffixes, (_, span) => {
    envelope.push(Range { low: first_lane(span.low), high: first_lane(span.high) })
  })

  Example { length, band, levels: frames.map(first_lane), envelope, columns: frames.map(column_of) }
}

fn column_of(frame: Frame) -> Column {
  var doubled = first_lane(frame)
  for edit both in doubled { both = pair_of(-2 * first_of(both), -2 * second_of(both)) }
  Column { doubled, power: products(no_costs, frame, frame)[0] }
}
