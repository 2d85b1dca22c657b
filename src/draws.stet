// A block's random draws, made many at a time. They're exactly those that one generator would make
// in turn, so a seed gives the same motion however the work is done.
//
// This relies on random.Rng being xoshiro256**. Its state is four words, each step mixes them
// with shifts and exclusive ors, and a draw depends only on the second word.
import random
import ./motion { block_samples, channels }

// Each reading takes one draw.
pub const block_draws = block_samples * channels

// The draws are cut into stretches, and each lane of a vector steps through one.
const stretches = 8
const stretch_draws = block_draws / stretches

// A stretch is made in whole squares of 8 by 8, so it runs a little way into the next.
const squares = stretch_draws.ceil_div(stretches)

// Normal numbers are made in rows of two vectors, of 16 F32s each, so that one can go on while the
// other waits.
pub const row_draws = 32

// This has room for the last square, and is a whole number of rows.
pub const padded_draws = block_draws.round_up(row_draws)

type State = [u64; 4]

fn state_of(rng: random.Rng) -> State {
  (a, b, c, d) = rng.stand_in()
  [a, b, c, d]
}

inline fn generator_at(state: State) -> random.Rng {
  random.Rng.from_stand_in((state[0], state[1], state[2], state[3]))
    else panic("only a state of zero leads to zero")
}

// Stepping is linear in the state's bits. So where a state is a stretch later is the exclusive or
// of where each of its 64 hex digits would be by itself. This has that for each place and digit.
const leaps: List<State> = List.filled_by(64 * 16, entry => leap_of(entry / 16, entry % 16))

fn leap_of(place: Int, digit: Int) -> State {
  var state: State = [0; 4]
  if digit == 0 { return state }
  state[place / 16] = u64(digit) << (4 * (place % 16))

  var rng = generator_at(state)
  for _ in 0..stretch_draws { _ = rng.next() }
  state_of(rng)
}

inline fn leap(state: State) -> State {
  var later: State = [0; 4]
  for word in 0..4 {
    for place in 0..16 {
      part = leaps[16 * (16 * word + place) + Int((state[word] >> (4 * place)) & 15)]
      for k in 0..4 { later[k] ^= part[k] }
    }
  }

  later
}

// The generator's state at the start of each stretch, word by word.
pub type Draws { starts: [[u64; stretches]; 4] }

// Sets a block's draws aside, and moves the generator past them.
pub simd fn Draws.reserve(edit rng: random.Rng) -> Draws {
  var starts = [[u64(0); stretches]; 4], state = state_of(rng)
  for stretch in 0..stretches {
    for word in 0..4 { starts[word][stretch] = state[word] }
    state = leap(state)
  }

  rng = generator_at(state)
  Draws { starts }
}

// Writes the word that decides each draw, in order.
pub simd fn Draws.write_words(self, edit words: [u64]) {
  require words.size == padded_draws

  var a = copy @starts[0], b = copy @starts[1], c = copy @starts[2], d = copy @starts[3]
  for square in 0..squares {
    var steps = [[u64(0); stretches]; stretches]
    for step in 0..stretches {
      steps[step] = b
      for k in 0..stretches {
        shifted = b[k] <<% 17
        c[k] ^= a[k]
        d[k] ^= b[k]
        b[k] ^= c[k]
        a[k] ^= d[k]
        c[k] ^= shifted
        d[k] = d[k].rotate_left(45)
      }
    }

    for stretch in 0..stretches {
      at = stretch * stretch_draws + square * stretches
      for step in 0..stretches { words[at + step] = steps[step][stretch] }
    }
  }
}

// Returns the two normal numbers of the draw that this word decides.
pub inline fn normal_pair(word: u64) -> (F32, F32) {
  var rng = generator_at([1, word, 0, 0])
  rng.normal32_pair()
}

test "the draws are those of one generator, which is left just after them" (seed: Int) {
  var plain = random.new(seed), leaping = random.new(seed)
  var words = List<u64>.filled(padded_draws, 0)
  Draws.reserve(edit leaping).write_words(edit words)
  for word in words[..block_draws] { expect normal_pair(word) == plain.normal32_pair() }
  expect state_of(leaping) == state_of(plain)
}
