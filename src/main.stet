// Finds every tennis stroke that resembles a coach's example, in years of simulated racket motion.
import cli
import io
import sockets
import system
import ./archive { Archive, BadArchive, BadBlock, ForeignFile, blocks_in }
import ./layout { Minutes }
import ./listing { Classification, Listing, StrokeList }
import ./named { BadExamples, NamedExample, Names }
import ./practice { SessionCount }
import ./report
import ./request { Matching, Refusal, Time }
import ./search { Incomplete, Queries, Search }

// Finds every tennis stroke that resembles an example, in years of simulated racket motion.
type Command =
  | generate(file: cli.File, GenerateOptions)  // simulate practice, and save it as an archive
  | sessions(file: cli.File)  // list an archive's sessions
  | swings(file: cli.File, SwingsOptions)  // list what was played in a session, to pick an example
  // list the strokes that resemble an example
  | search(file: cli.File, SearchOptions, Matching)
  // list every stroke under the closest of 1 to 20 examples, each NAME=SESSION@TIME
  | classify(file: cli.File, examples: List<cli.AnyText>, ClassifyOptions, Matching)

data GenerateOptions {
  sessions: SessionCount = 167,  // how many sessions, about a week apart
  minutes: Minutes = 10,         // how long each one lasts
  seed: Int = 1,                 // the same seed gives the same archive
}

data SwingsOptions {
  session: Int,  // the session to list
}

data SearchOptions {
  session: Int,  // the session that has the example
  at: Time,      // the middle of the example, such as 2:07.35
}

data ClassifyOptions {
  by_session: Bool,  // sum up each session, in place of listing the strokes
}

Command is cli.Cli

SearchOptions is cli.Cli { at as "--at TIME" }

fn generate(path: Path, options: GenerateOptions) {
  // A file is only written by a save, and only once it has passed the check.
  claim before archive.save(target, _, _) { archive.check_name_before_writing(target) returned _ }
  claim never uses files except [archive.check_name_before_writing, archive.save, archive.Draft.add]

  archive.check_name_before_writing(path)
  sessions = practice.dated_sessions(options.seed, options.sessions, options.minutes)

  // Ending at once would leave the unfinished file behind, and that can be gigabytes.
  // `until_signal` would do too, but it makes the save a third slower.
  sockets.receive_signals([:int, :term, :hup], signals => {
    practice.generate(path, options.seed, sessions, () => {
      signal = signals.next(wait: 0s) else return false
      Signals.exit_with_signal(signal)  // This takes effect once main returns.
      true
    })
  })

  Console.print("Saved {report.contents(sessions)}.")
}

fn list_sessions(stored: Archive) {
  Console.print(report.sessions_heading)
  for index, session in stored.sessions { Console.print(report.session_line(index, session)) }
  Console.print("\n{report.contents(stored.sessions)}")
}

fn list_swings(stored: Archive, options: SwingsOptions) {
  session = request.session_index(stored, options.session)
  Console.print(report.swings_heading)
  for place in 0..blocks_in(stored.sessions[session]) {
    for swing in stored.block(session, place).swings { Console.print(report.swing_line(swing)) }
  }
}

// A damaged session's message comes where its list ends. The search then ends with a failure, so
// there are no totals.
fn print_search<L: Listing + Owned>(
  stored: Archive,
  take queries: Queries,
  matching: Matching,
  take listing: L,
) {
  search = Search { queries, apart: matching.samples_apart() }
  Console.print(listing.heading())
  outcome = search.run(stored, listing, (edit so_far, event) => {
    so_far.print(event, stored.sessions, search.length())
    if event is :damage(block) { complain(report.bad_block(block)) }
  })

  outcome.listing.print_totals()
  Console.print("\n{report.ending(outcome.tally, outcome.strokes, stored.sessions)}")
}

fn list_strokes(stored: Archive, options: SearchOptions, matching: Matching) {
  query = matching.query(stored, options.session, options.at)
  print_search(stored, [query], matching, StrokeList {})
}

data RefusedExample { text: Text, reason: Refusal }

fn classify(
  stored: Archive,
  examples: [NamedExample],
  options: ClassifyOptions,
  matching: Matching,
) {
  queries = Queries(examples.map(example => {
    matching.query(stored, example.session, example.at) catch Refusal(reason) {
      fail RefusedExample { text: example.text, reason }
    }
  }))

  listing = Classification.new(Names.of(examples), options.by_session)
  print_search(stored, queries, matching, listing)
}

fn run(command: Command) {
  match command {
    :generate(file, options) => generate(file.path(), options)
    :sessions(file) => list_sessions(Archive.open(file.path()))
    :swings(file, options) => list_swings(Archive.open(file.path()), options)
    :search(file, options, matching) => list_strokes(Archive.open(file.path()), options, matching)
    :classify(file, texts, options, matching) => {
      // These are read here and not by cli, whose messages don't quote what was given.
      examples = named.read_examples(texts.map(text => text.text()))
      classify(Archive.open(file.path()), examples, options, matching)
    }
  }
}

fn complain(message: Str) { Log.line("strokes: {system.unquoted_line(message)}") }

fn stop(exit_code: u8, message: Str) -> u8 {
  complain(message)
  exit_code
}

fn main() -> u8 {
  command = cli.read<Command>("strokes") catch e { return cli.report(e) }
  run(command) catch failure {
    return match failure {
      io.Error(error) => stop(1, "{error}")
      Refusal(reason) => stop(2, report.refusal(reason))
      BadExamples(problem) => stop(2, report.bad_examples(problem))
      RefusedExample(example) => stop(2, "\"{example.text}\": {report.refusal(example.reason)}")
      ForeignFile(file) => stop(1, report.foreign_file(file))
      BadArchive(problem) => stop(1, report.bad_archive(problem))
      BadBlock(block) => stop(1, report.bad_block(block))
      Incomplete(_) => 1  // Each damaged session has had its message.
    }
  }

  0
}
