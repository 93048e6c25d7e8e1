// feedcheck [FILE]
// feedcheck --list DATE [--through DATE] [--region NAME] [FILE]
//
// Exits with 0 for a clean schedule or a listing, 1 if the schedule has problems, 2 if it or an
// option can't be read or understood, and 3 if the output couldn't be written.
import cli
import io
import system
import ./listing
import ./parse
import ./report
import ./request { Request }
import ./schedule { Schedule }

// Finds the first clash, silent gap and early repeat in each region of a broadcast schedule.
data Options {
  file: cli.File?,  // the schedule, which is otherwise read from standard input
  list: Text?,      // list what goes to air on this date, and check nothing
  through: Text?,   // the last date to list
  region: Text?,    // the only region to list
}

Options is cli.Cli {
  file as "FILE", list as "--list DATE", through as "--through DATE", region as "--region NAME"
}

fn read_input(file: cli.File?) -> List<u8> { io.reader_or_stdin(file?.path()).read_all() }

fn stop(exit_code: u8, message: Str) -> u8 {
  io.report(exit_code, "feedcheck: {system.unquoted_line(message)}")
}

fn print_listing(schedule: Schedule, asked: Request) -> u8 {
  regions = asked.regions_in(schedule) catch refusal { return stop(2, refusal.message) }
  io.with_stdout(
    add => for region in regions { add(listing.text(schedule, asked.dates, region)) }
  ) catch e {
    return stop(3, "the listing is incomplete: {e.text()}")
  }

  0
}

fn main() -> u8 {
  options = cli.read<Options>("feedcheck", reject_repeats: true) catch e { return cli.report(e) }
  to_list = request.read(options.list, options.through, options.region) catch refusal {
    return stop(2, refusal.message)
  }

  source = if options.file is some(file) { file.text() } else { "standard input" }
  input = read_input(options.file) catch e { return stop(2, "{e}") }
  text = input.utf8() else return stop(2, "{source}: the schedule isn't UTF-8 text")
  schedule = parse.parse(text) catch mistake {
    place = if mistake.line is some(line) { "{source}:{line}" } else { "{source}" }
    return stop(2, "{place}: {mistake.message}")
  }

  if to_list is some(asked) { return print_listing(schedule, asked) }

  checked = report.check(schedule)
  io.with_stdout(add => add(checked.text)) catch e {
    return stop(3, "the report is incomplete: {e.text()}")
  }

  if checked.is_clean { 0 } else { 1 }
}
