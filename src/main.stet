// feedcheck [FILE]
//
// Exits with 0 for a clean schedule, 1 if it has problems, 2 if it can't be read or understood, and
// 3 if the report couldn't be written.
import cli
import io
import system
import ./parse
import ./report

// Finds the first clash, silent gap and early repeat in each region of a broadcast schedule.
data Options {
  file: cli.File?,  // the schedule, which is otherwise read from standard input
}

Options is cli.Cli { file as "FILE" }

fn read_input(file: cli.File?) -> List<u8> { io.reader_or_stdin(file?.path()).read_all() }

fn stop(exit_code: u8, message: Str) -> u8 {
  io.report(exit_code, "feedcheck: {system.unquoted_line(message)}")
}

fn main() -> u8 {
  options = cli.read<Options>("feedcheck") catch e { return cli.report(e) }
  source = if options.file is some(file) { file.text() } else { "standard input" }
  input = read_input(options.file) catch e { return stop(2, "{e}") }
  text = input.utf8() else return stop(2, "{source}: the schedule isn't UTF-8 text")
  schedule = parse.parse(text) catch mistake {
    place = if mistake.line is some(line) { "{source}:{line}" } else { "{source}" }
    return stop(2, "{place}: {mistake.message}")
  }

  checked = report.check(schedule)
  io.with_stdout(add => add(checked.text)) catch e {
    return stop(3, "the report is incomplete: {e.text()}")
  }

  if checked.is_clean { 0 } else { 1 }
}
