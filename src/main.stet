// Finds every tennis stroke that resembles a coach's example, in years of simulated racket motion.
import cli
import io
import system
import ./archive { Archive, Damage }
import ./layout { Minutes }
import ./practice { SessionCount }
import ./report

// Finds every tennis stroke that resembles an example, in years of simulated racket motion.
type Command =
  | generate(file: cli.File, Generate)  // simulate practice, and save it as an archive
  | sessions(file: cli.File)            // list an archive's sessions

data Generate {
  sessions: SessionCount = 167,  // how many sessions, about a week apart
  minutes: Minutes = 10,         // how long each one lasts
  seed: Int = 1,                 // the same seed gives the same archive
}

Command is cli.Cli

fn generate(path: Path, options: Generate) {
  sessions = practice.schedule(options.seed, options.sessions, options.minutes)
  practice.generate(path, options.seed, sessions)
  Console.print("Saved {report.contents(sessions)}.")
}

fn list_sessions(stored: Archive) {
  Console.print(report.sessions_heading)
  for index, session in stored.sessions { Console.print(report.session_line(index, session)) }
  Console.print("\n{report.contents(stored.sessions)}")
}

fn run(command: Command) {
  match command {
    :generate(file, options) => generate(file.path(), options)
    :sessions(file) => list_sessions(Archive.open(file.path()))
  }
}

fn stop(exit_code: u8, message: Str) -> u8 {
  io.report(exit_code, "strokes: {system.unquoted_line(message)}")
}

fn main() -> u8 {
  command = cli.read<Command>("strokes") catch e { return cli.report(e) }
  run(command) catch failure {
    return match failure {
      io.Error(error) => stop(1, "{error}")
      Damage(damage) => stop(1, "can't use the archive: {report.damage(damage)}")
    }
  }

  0
}
