// What `search` and `classify` each print of the strokes, as they're found.
import ./layout { Session }
import ./named { Names }
import ./report
import ./search { Event }
import ./summary { Scorecard }
import ./sums { Length }

// The part of a report that comes before the table of stages.
pub trait Listing {
  heading(self) -> Text
  print(edit self, event: Event, sessions: [Session], length: Length)
  print_totals(self)
}

// A line for each stroke.
pub data StrokeList {}

pub StrokeList is Listing {
  fn heading(self) -> Text { report.strokes_heading }

  fn print(edit self, event: Event, sessions: [Session], length: Length) {
    if event is :stroke(stroke) { Console.print(report.stroke_line(stroke, sessions, length)) }
  }

  fn print_totals(self) {}
}

// A line for each stroke with its name, or for each session and name, and then each name's total.
pub type Classification { names: Names, by_session: Bool, card: Scorecard }

pub fn Classification.new(take names: Names, by_session: Bool) -> Classification {
  Classification { card: Scorecard.new(names.distinct.size), names, by_session }
}

fn Classification.print_named(self, take line: Text, name: Size) {
  Console.print(report.with_name(line, @names.distinct[name]))
}

pub Classification is Listing {
  fn heading(self) -> Text {
    columns = if @by_session { report.summaries_heading } else { report.strokes_heading }
    report.with_name(columns, "name")
  }

  fn print(edit self, event: Event, sessions: [Session], length: Length) {
    match event {
      :stroke(stroke) => {
        name = @names.by_example[stroke.hit.example]
        @card.add(name, stroke.hit)
        if not @by_session {
          @print_named(report.stroke_line(stroke, sessions, length), name)
        }
      }
      :session_end(session) => {
        summaries = @card.end_session()
        if not @by_session { return }
        for name, summary in summaries {
          @print_named(report.summary_line(session, summary, sessions, length), name)
        }
      }

      // A damaged session's counts would be short, so they aren't printed.
      :damage(_) => _ = @card.end_session()
    }
  }

  fn print_totals(self) {
    Console.print("")
    for name, total in @card.totals {
      Console.print(report.total_line(@names.distinct[name], total))
    }
  }
}
