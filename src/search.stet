// Searches a whole archive, a piece at a time on every core.
//
// Each window belongs to exactly one piece, and its fate depends only on its own samples. The hits
// are then collapsed in order, in one place, so the way that the work was divided can't show.
part proofs/rules/apart

import cores
import ./archive { Archive, BadBlock, samples_in }
import ./closest { TaggedHit, TaggedFindings, scan_for_all }
import ./collapse { Collapser, Spacing, are_strokes_of }
import ./motion { block_samples }
import ./request { middle_of }
import ./scan { Query, Tally }
import ./sums { Length }

// One for each example.
pub type Queries = List<Query> where it.size > 0 and it.all(query => query.length == it[0].length)

pub type PieceSize = Size where it >= 1

// A piece this size stays in a core's cache, and reads only one block in 25 twice.
const usual_piece_size = 24 * block_samples

// The windows of a session that start from `from` up to `to`.
data Piece { session: Size, from: Size, to: Size, ends_session: Bool }

type Pieces { window_counts: List<Size>, size: PieceSize, session: Size = 0, from: Size = 0 }
  claim if @session < @window_counts.size { @from <= @window_counts[@session] }

spec fn Piece.holds(self, session: Int, start: Int) -> Bool {
  session == @session and @from <= start < @to
}

// Whether this is a window of the archive that no piece has held yet.
spec fn Pieces.has_left(self, session: Int, start: Int) -> Bool {
  @session <= session < @window_counts.size
    and (if session == @session { @from } else { 0 }) <= start < @window_counts[session]
}

fn Pieces.next(edit self) -> Piece? {
  // A piece takes its windows from those that are left, and leaves all the others, which are later.
  claim if result is some(piece) {
    every session: Int {
      every start: Int {
        (old self).has_left(session, start)
            == (piece.holds(session, start) or @has_left(session, start))
          and if @has_left(session, start) {
            session > piece.session or (session == piece.session and start >= piece.to)
          }
      }
    }
  }

  // It stops only when no window is left, and says when a session has none.
  claim if result is none {
    every session: Int {
      every start: Int { not (old self).has_left(session, start) }
    }
  }

  claim if result is some(piece) {
    piece.ends_session == not @has_left(piece.session, piece.to)
      and (piece.ends_session or piece.from < piece.to)
  }

  window_count = try @window_counts.get(@session)
  to = min(@from + @size, window_count)
  piece = Piece { session: @session, from: @from, to, ends_session: to == window_count }
  (@session, @from) = if piece.ends_session { (@session + 1, 0) } else { (@session, to) }
  piece
}

// Gives up whatever is left of a session that has begun.
fn Pieces.skip(edit self, skipped: Size) {
  require skipped <= @session

  // Every other session keeps its windows.
  claim every session: Int {
    every start: Int {
      @has_left(session, start) == (session != skipped and (old self).has_left(session, start))
    }
  }

  if @session == skipped { (@session, @from) = (@session + 1, 0) }
}

// The latest session that was found to be damaged. The cores share it, so that they stop taking
// that session's pieces.
locked type LatestDamage { session: Size? = none }

locked port Damaged = LatestDamage { note, latest }

fn LatestDamage.note(edit self, session: Size) { @session = session }

fn LatestDamage.latest(self) -> Size? { @session }

// Returns the fewest samples from one stroke to the next. Strokes never overlap, however small
// `apart` is.
fn spacing(length: Length, apart: Spacing?) -> Spacing { max(length, apart else length) }

// What to search for, and how to divide the work.
pub data Search {
  queries: Queries,
  apart: Spacing? = none,
  piece_size: PieceSize = usual_piece_size,
}

pub fn Search.length(self) -> Length { @queries[0].length }

pub data Stroke { session: Size, hit: TaggedHit }

// A session has its strokes, in order of time, and then one of the other two. If it's damaged, it
// has just the strokes that the windows before its first damaged block settle.
pub type Event = stroke(Stroke) | session_end(session: Size) | damage(BadBlock)

pub data Outcome<S> { listing: S, tally: Tally = Tally.new(), strokes: Int = 0 }

// The search reached the archive's end, but had to skip part of a damaged session.
pub data Incomplete {}

// Passes each event to `list` as soon as it's settled, a session at a time. After damage it goes on
// with the next session, but in the end it fails with `Incomplete`, as its totals are short.
pub fn Search.run<S: Owned>(
  self,
  stored: Archive,
  take listing: S,
  list: concurrent fn(edit S, Event),
) -> Outcome<S> {
  // No window is longer than the shortest session, so each session has a piece.
  window_counts = stored.sessions.map(session => Size(samples_in(session) - @length() + 1))
  collapser = Collapser.new(spacing(@length(), @apart))

  with Damaged = LatestDamage {} {
    (gathered, _) = cores.fold_stream(
      Pieces { window_counts, size: @piece_size },
      (edit pieces) => {
        if Damaged.latest() is some(session) { pieces.skip(session) }
        pieces.next()
      },
      :in_order,
      Gatherer { outcome: Outcome { listing }, collapser },
      piece => (piece.session, attempt(() => @scan_until_damage(stored, piece))),
      (edit gatherer, take result) => {
        (session, attempted) = take result

        // A core may have taken this piece before the damage was found. Nothing in it counts, not
        // even a failure, since that would depend on the number of cores.
        if Damaged.latest() == session { return }

        scanned = attempted.or_fail()
        if scanned.damage is not none { Damaged.note(session) }
        gatherer.add(scanned, list)
      },
    )

    if Damaged.latest() is not none { fail Incomplete {} }
    take gathered.outcome
  }
}

// If there's `damage`, the piece has been cut short before any window that reaches it.
data Scanned { piece: Piece, findings: TaggedFindings, damage: BadBlock? }

fn Search.scan_until_damage(self, stored: Archive, piece: Piece) -> Scanned {
  findings = @scan(stored, piece) catch BadBlock(block) {
    to = max(block.start - @length() + 1, piece.from)
    sound = @scan_until_damage(stored, Piece { ..piece, to, ends_session: false })
    return Scanned { ..sound, damage: sound.damage else block }
  }

  Scanned { piece, findings, damage: none }
}

fn Search.scan(self, stored: Archive, piece: Piece) -> TaggedFindings {
  if piece.from == piece.to { return TaggedFindings {} }
  planes = stored.planes(piece.session, piece.from, piece.to + @length() - 1)
  scan_for_all(@queries, planes, piece.from)
}

// A result, or a failure that's held back until it's known to matter.
type Attempt<T, E> = succeeded(T) | failed(E)

fn attempt<T, E>(work: fn() -> T fails E) -> Attempt<T, E> {
  :succeeded(work() catch failure { return :failed(failure) })
}

fn Attempt.or_fail(take self) -> T fails E {
  match take self {
    :succeeded(value) => value
    :failed(failure) => fail failure
  }
}

// Brings the scanned pieces together, in order.
type Gatherer<S> { outcome: Outcome<S>, collapser: Collapser }

fn Gatherer.add(edit self, scanned: Scanned, list: fn(edit S, Event)) {
  session = scanned.piece.session
  @outcome.tally.add(scanned.findings.tally)
  for hit in settled_by(edit @collapser, scanned.findings.hits, scanned.piece) {
    list(edit @outcome.listing, :stroke(Stroke { session, hit }))
    @outcome.strokes += 1
  }

  if scanned.damage is some(block) {
    // The hits that are still waiting can never be settled.
    @collapser = Collapser.new(@collapser.spacing)
    list(edit @outcome.listing, :damage(block))
  } else if scanned.piece.ends_session {
    list(edit @outcome.listing, :session_end(session))
  }
}

// Returns the strokes that a piece's hits settle. Each session starts afresh.
fn settled_by(edit collapser: Collapser, hits: [TaggedHit], piece: Piece) -> List<TaggedHit> {
  // Wherever its pieces were cut, a session's strokes are those of all of its hits.
  claim if piece.ends_session {
    are_strokes_of(old collapser.strokes + result, old collapser.hits + hits, collapser.spacing)
      and collapser.hits == []
      and collapser.strokes == []
  } else {
    collapser.hits == old collapser.hits + hits
      and collapser.strokes == old collapser.strokes + result
  }

  claim collapser.spacing == old collapser.spacing

  var strokes = List<TaggedHit>()
  for at, hit in hits {
    invariant collapser.hits == old collapser.hits + hits[..at]
    invariant collapser.strokes == old collapser.strokes + strokes

    strokes.append(collapser.add(hit))
  }

  if piece.ends_session {
    strokes.append(collapser.finish())
    collapser = Collapser.new(collapser.spacing)
  } else {
    strokes.append(collapser.advance(piece.to))
  }

  strokes
}
