// The coach's example, in the forms that the stages need.
part proofs/example

import ./batch { Batch }
import ./envelope { RowSpan, blank_span, write_spans }
import ./lanes { Frame, Point, first_lane, first_of, pair_of, pairs, products, second_of, spread }
import ./lanes {
  Costs, Pair, Row, blank_frame, cost_between, fits, frame_of, higher, lane_of, lanes, lower,
}
import ./lanes { no_costs, series_of, vector_of }
import ./model {
  Vector, Warping, clamped_is_nearest, dot, each_is_small, gap, gap_expands, is_moving, is_normal,
  levels_of,
}
import ./planes { Planes }
import ./sums { Length }

// The span of all six channels, at one position of the example's envelope.
pub data PointSpan { low: Point, high: Point }

// Returns the squared distance from the frame to the nearest point of the span.
pub inline fn PointSpan.cost_to(self, frame: Frame) -> Costs {
  claim every k in 0..lanes {
    x = lane_of(frame, k)
    nearest = x.clamped(vector_of(@low), vector_of(@high))
    if x.minus(nearest).is_within(i16.max_value()) and fits(gap(x, nearest)) {
      result[k] == gap(x, nearest)
    }
  }

  cost_between(frame, clamped(frame, spread(@low), spread(@high)))
}

inline fn clamped(frame: Frame, low: Frame, high: Frame) -> Frame {
  claim every k in 0..lanes {
    lane_of(result, k) == lane_of(frame, k).clamped(lane_of(low, k), lane_of(high, k))
  }

  frame_of(pair => lower(higher(frame[pair], low[pair]), high[pair]))
}

pub spec fn is_envelope(spans: [PointSpan], series: [Vector], band: Int) -> Bool {
  opaque

  every at in 0..spans.size {
    every other in max(at - band, 0)..min(at + band + 1, series.size) {
      series[other].is_between(vector_of(spans[at].low), vector_of(spans[at].high))
    }
  }
}

// The squared distance from levels w to this sample's is |w|^2 + w . `doubled` + `power`.
// `doubled` is the sample's levels times -2.
pub data Column { doubled: Point, power: i32 }

pub spec fn Column.is_for(self, levels: Vector) -> Bool {
  vector_of(@doubled) == levels.map(each => -2 * each) and @power == levels.power()
}

pub spec fn are_columns(columns: [Column], series: [Vector]) -> Bool {
  opaque

  columns.size == series.size and every at in 0..columns.size { columns[at].is_for(series[at]) }
}

// `band` is how many samples a window may run ahead of the example, or behind it.
pub type Example {
  pub readonly length: Length,
  pub readonly band: Size,
  pub readonly levels: List<Point>,
  pub readonly envelope: List<PointSpan>,
  pub readonly columns: List<Column>,
  pub readonly series: ProofOnly<List<Vector>>,
} where levels.size == length and envelope.size == length and columns.size == length
  claim @series.size == @length, is_normal(@series)
  claim every at in 0..@length { vector_of(@levels[at]) == @series[at] }
  claim is_envelope(@envelope, @series, @band), are_columns(@columns, @series)

pub spec fn Example.warping(self, window: [Vector]) -> Warping {
  Warping { window, example: @series, band: @band }
}

// Returns none if the example is motionless, since it then has no shape to look for.
pub fn Example.new(planes: Planes, band: Size) -> Example? {
  claim (result is none) == not is_moving(planes.window(0, planes.size))
  claim if result is some(example) {
    example.series == levels_of(planes.window(0, planes.size)) and example.band == band
  }

  length = Length(planes.size)
  batch = Batch.starting_at(planes, [0], length)
  if batch.scales.moving() & 1 == 0 { return none }

  var frames = List.filled(length, blank_frame)
  batch.write_window(edit frames)
  spec series = series_of(frames, 0)
  prove every at in 0..length { lane_of(frames[at], 0).is_small() } by { each_is_small(series, at) }
  Example {
    length,
    band,
    levels: frames.map(first_lane),
    envelope: envelope_of(frames, band),
    columns: columns_of(frames),
    series: proof_only(series),
  }
}

// Returns the envelope of the first lane.
fn envelope_of(frames: [Frame], band: Size) -> List<PointSpan> {
  claim result.size == frames.size, is_envelope(result, series_of(frames, 0), band)

  (a, b, c) =
    (pair_spans_of(frames, 0, band), pair_spans_of(frames, 1, band), pair_spans_of(frames, 2, band))
  spans = List.filled_by(frames.size, at => PointSpan {
    low: [a[at].low, b[at].low, c[at].low],
    high: [a[at].high, b[at].high, c[at].high],
  })

  spans
}

// The first lane of a RowSpan.
data PairSpan { low: Pair, high: Pair }

fn PairSpan.of(span: RowSpan) -> PairSpan {
  claim every levels: Row {
    if span.has(levels) { result.has(levels) }
  }

  PairSpan { low: pair_of(span.low[0], span.low[1]), high: pair_of(span.high[0], span.high[1]) }
}

fn pair_spans_of(frames: [Frame], pair: Int, band: Size) -> List<PairSpan> {
  require 0 <= pair < pairs
  claim result.size == frames.size, are_pair_spans(result, frames, pair, band)

  var spans = List<PairSpan>(), row_spans = List.filled(2 * band + 1, blank_span)
  while spans.size < frames.size {
    invariant spans.size <= frames.size, are_pair_spans(spans, frames, pair, band)

    middle = spans.size
    count = write_spans(frames, pair, middle, band, edit row_spans)
    for k in 0..count { spans.push(PairSpan.of(row_spans[k])) }
  }

  spans
}

fn columns_of(frames: [Frame]) -> List<Column> {
  proved require every at in 0..frames.size { lane_of(frames[at], 0).is_small() }
  claim result.size == frames.size, are_columns(result, series_of(frames, 0))

  frames.map(column_of)
}

fn column_of(frame: Frame) -> Column {
  claim if lane_of(frame, 0).is_small() { result.is_for(lane_of(frame, 0)) }

  var doubled = first_lane(frame)
  for edit both in doubled { both = pair_of(-2 * first_of(both), -2 * second_of(both)) }
  Column { doubled, power: products(no_costs, frame, frame)[0] }
}
