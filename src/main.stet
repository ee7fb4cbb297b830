// downgrade LESSON
//
// Exits with 1 for a mistake in the lesson, 2 if it can't be read, and 3 if output was lost.
import cli
import io
import system
import ./lesson
import ./report

// Simulates a loaded truck on a long downgrade, to show why the gear matters.
data Options {
  lesson: cli.FileOrDash,  // the road, the truck and the habits, or - for standard input
}

Options is cli.Cli { lesson as "LESSON" }

fn main() -> u8 {
  options = cli.read<Options>("downgrade") catch e { return cli.report(e) }
  bytes = io.reader_or_stdin(options.lesson.path()).read_all() catch e { return complain(2, "{e}") }
  text = bytes.utf8() else return complain(1, "the lesson must be saved as UTF-8 text")
  parsed = lesson.parse(text) catch mistake { return complain(1, mistake.describe()) }

  output = report.render(parsed)
  io.with_stdout(print => print(output)) catch e { return complain(3, "output was lost: {e}") }

  0
}

fn complain(exit_code: u8, message: Str) -> u8 {
  io.report(exit_code, "downgrade: {system.unquoted_line(message)}")
}
