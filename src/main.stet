// The command that drives the library. It reads the editors' JSON, and prints the week's plan.
import cli
import io
import json { Json }
import system
import ./input { Input }
import ./ladder
import ./planner
import ./report { Report, letter }
import ./site { Site }

// Plans a week of featured slots, from a JSON file or from standard input.
data Options {
  file: cli.File?,
  as_json: Bool,  // print JSON in place of text
  author: Text?,  // print only this author's explanation
}

Options is cli.Cli {
  file as "FILE", as_json as "--json", author as "--author NAME"
}

fn read_site(file: cli.File?) -> Site {
  source = io.reader_or_stdin(file?.path()).read_all()

  // The strict reader refuses a misspelled field, which could otherwise drop every promise.
  Site(json.decode_strict<Input>(source))
}

// Returns none if the options name an author who has no books.
fn render(report: Report, options: Options) -> Text? {
  author = options.author else return if options.as_json { as_json(report) } else { report.text() }
  explanation = try report.explanations.first_where(explanation => explanation.author == author)
  if options.as_json { as_json(explanation) } else { letter(report.week, explanation) }
}

fn as_json<T: Json>(value: T) -> Text { json.pretty(json.encode(value)) + "\n" }

fn report_error(exit_code: u8, message: Str) -> u8 {
  io.report(exit_code, "feature-slots: {system.unquoted_line(message)}")
}

fn main() -> u8 {
  options = cli.read<Options>("feature-slots") catch e { return cli.report(e) }
  site = read_site(options.file) catch e { return report_error(2, "{e}") }
  if ladder.is_stopped_by_rests(site) {
    Log.line(
      "feature-slots: no book can be promoted, since rest_weeks isn't less than lookback_weeks"
    )
  }

  report = Report(site, planner.plan(site))
  output = render(report, options) else return report_error(2, "no book has that author")
  io.with_stdout(add => add(output)) catch e {
    return report_error(3, "the output is incomplete: {e}")
  }

  unkeepable = report.missed_promises.size + report.blocked_promises.size
  if unkeepable > 0 {
    return report_error(1, "{unkeepable.with_noun("promise")} can't be kept")
  }

  0
}
