// The running sums of a sliding window. They're integers, so no error builds up as it slides.
import ./lanes { Pair, first_of, pairs, second_of }
import ./motion { channels }
import ./planes { Planes }

// The longest window is a minute, which is the shortest session. Its energy is then shared by
// 36,000 levels, and rounding more of them than that would blur the distances.
pub const max_length = 6000

pub type Length = Int where 2 <= it <= max_length

// A window that slides along some samples, with its running sums.
pub type Window {
  pub readonly planes: read Planes,
  pub readonly length: Length,
  pub readonly start: Size,
  pub readonly totals: [Int; channels],
  pub readonly squares: Int,
}
  tested claim @start + @length <= @planes.size
  // However far the window has slid, the sums are those of the samples that are in it now.
  tested claim every pair in 0..pairs {
    @totals[2 * pair] == @inside(pair).sum(both => Int(first_of(both)))
      and @totals[2 * pair + 1] == @inside(pair).sum(both => Int(second_of(both)))
  }
  tested claim @squares == squares_of(@inside(0)) + squares_of(@inside(1)) + squares_of(@inside(2))

spec fn Window.inside(self, pair: Int) -> [Pair] { @planes.plane(pair)[@start..@start + @length] }

spec fn squares_of(plane: [Pair]) -> Int {
  plane.sum(both => Int(first_of(both)).pow(2) + Int(second_of(both)).pow(2))
}

inline fn power(both: Pair) -> Int {
  Int(first_of(both)) * Int(first_of(both)) + Int(second_of(both)) * Int(second_of(both))
}

pub inline fn Window.new(planes: Planes, start: Size, length: Length) -> Window {
  require start + length <= planes.size

  var totals = [0; channels], squares = 0
  for pair in 0..pairs {
    for both in planes.plane(pair)[start..start + length] {
      totals[2 * pair] += first_of(both)
      totals[2 * pair + 1] += second_of(both)
      squares += power(both)
    }
  }

  Window { planes, length, start, totals, squares }
}

// Moves the window on by one sample.
pub inline fn Window.slide(edit self) {
  require @start + @length < @planes.size

  for pair in 0..pairs {
    leaving = @planes.plane(pair)[@start]
    entering = @planes.plane(pair)[@start + @length]
    @totals[2 * pair] += Int(first_of(entering)) - first_of(leaving)
    @totals[2 * pair + 1] += Int(second_of(entering)) - second_of(leaving)
    @squares += power(entering) - power(leaving)
  }

  @start += 1
}

// Slides the window on to a start that's near, and adds it up afresh at any other.
pub inline fn Window.move_to(edit self, start: Size) {
  require start + @length <= @planes.size

  if @start <= start <= @start + longest_slide {
    while @start < start { @slide() }
  } else {
    self = Window.new(@planes, start, @length)
  }
}

const longest_slide = 8
