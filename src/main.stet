// almanac FILE
//
// Reads a description of an invented solar system, and writes its almanac to standard output.
import cli
import cores
import io
import system
import ./almanac
import ./calendar { Year }
import ./description
import ./edition { Edition, Viewpoint }
import ./pages
import ./sighting
import ./sky { Sky }
import ./spans
import ./timeline { Stride, Timeline }
import ./watch { Topic }

// Writes an almanac of eclipses, conjunctions and double full moons for the solar system in FILE.
data Options {
  file: cli.FileOrDash,
  from: Year?,        // the first year, if it isn't the description's epoch
  years: Year = 100,  // how many years to cover
  step: Stride = 60,  // how often to check the sky, in minutes
  only: Topic?,       // list just one kind of event
  at: Text?,          // list just what's seen from this place in the description
  local: Bool,        // with --at, give every date and time on that place's own clock
  plain: Bool,        // search one date at a time, which is slower and finds the same events
} where not local or at is not none, "--local needs --at, to say whose clock to use"

Options is cli.Cli {
  file as "FILE",
  from as "--from YEAR",
  years as "--years N",
  step as "--step MINUTES",
  only as "--only",
  at as "--at PLACE"
}

// Returns none if the years asked for run past the calendar's last.
fn timeline_for(sky: Sky, options: Options) -> Timeline? {
  first_year = options.from else sky.epoch
  last_year = try Year.of(first_year + options.years - 1)
  Timeline {
    first: sky.calendar.start_of(first_year),
    last: sky.calendar.start_of(last_year + 1) - 1,
    stride: options.step,
  }
}

data UnknownPlace { message: Text }

fn viewpoint_for(sky: Sky, options: Options) -> Viewpoint {
  name = options.at else return :whole_world
  if sky.places.first_where(place => place.name == name) is some(place) {
    return if options.local { :local(place) } else { :at(place) }
  }

  known = if sky.places.is_empty() {
    "no places"
  } else {
    sky.places.map(place => place.name).join(", ")
  }

  fail UnknownPlace { message: "no place is named `{name}`. The description has {known}" }
}

fn refuse(exit_code: u8, message: Str) -> u8 {
  io.report(exit_code, "almanac: {system.unquoted_line(message)}")
}

fn print(text: [u8]) { io.with_stdout(add => add(text)) }

fn print_plainly(edition: Edition) {
  found = sighting.find(edition.sky, edition.watches, edition.times, edition.viewpoint.place())
  io.with_stdout(add => almanac.write(edition, found, add))
}

fn print_quickly(edition: Edition) {
  size = spans.best_size(edition.sky, edition.watches, edition.times)

  // With so few steps, starting threads would take longer than the work.
  if size >= edition.times.steps() { cores.at_most(1) }
  pages.print_almanac(edition, size, print)
}

fn main() -> u8 {
  options = cli.read<Options>("almanac") catch e { return cli.report(e) }
  source = io.reader_or_stdin(options.file.path()).read_all() catch e { return refuse(2, "{e}") }
  name = options.file.text()
  text = source.utf8() else return refuse(1, "{name}: this isn't UTF-8 text")
  sky = description.parse(text) catch mistake {
    place = if mistake.line is some(line) { "{name}:{line}" } else { "{name}" }
    return refuse(1, "{place}: {mistake.message}")
  }

  times = timeline_for(sky, options) else return refuse(
    2,
    "the almanac can't go past the year {calendar.max_year}, so ask for fewer --years",
  )
  viewpoint = viewpoint_for(sky, options) catch unknown { return refuse(2, unknown.message) }
  edition = Edition(sky, times, viewpoint, options.only)
  {
    if options.plain { print_plainly(edition) } else { print_quickly(edition) }
  } catch e {
    return refuse(3, "the output is incomplete: {e}")
  }

  0
}
