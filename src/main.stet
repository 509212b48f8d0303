// The command that drives the library. It reads the editors' JSON and checks it.
import cli
import io
import json
import system
import ./input { Input }
import ./site { Site }

// Plans a week of featured slots, from a JSON file or from standard input.
data Options { file: cli.File? }

Options is cli.Cli { file as "FILE" }

fn read_site(file: cli.File?) -> Site {
  source = io.reader_or_stdin(file?.path()).read_all()

  // The strict reader refuses a misspelled field, which could otherwise drop every promise.
  Site(json.decode_strict<Input>(source))
}

fn report_error(exit_code: u8, message: Str) -> u8 {
  io.report(exit_code, "feature-slots: {system.unquoted_line(message)}")
}

fn main() -> u8 {
  options = cli.read<Options>("feature-slots") catch e { return cli.report(e) }
  _ = read_site(options.file) catch e { return report_error(2, "{e}") }
  0
}
