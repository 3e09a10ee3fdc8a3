import sim
import ./description
import ./edition { Viewpoint }
import ./examples { circles }
import ./searches { place_named }
import ./sighting
import ./timeline { Timeline }

port Paper {
  print(piece: [u8])
  printed() -> List<u8>
}

shared type FakePaper { text: List<u8> = [] }

FakePaper is Paper {
  fn print(edit self, piece: [u8]) { @text.extend(piece) }
  fn printed(self) -> List<u8> { @text }
}

// Returns the almanac that the command prints, once it's the same as the plain one. With the name
// of a place to be `at`, it's seen from there, and may be timed by its clock.
fn agreed_almanac(
  text: Str,
  times: Timeline,
  size: SpanSize,
  at: Str? = none,
  is_local: Bool = false,
) -> Text {
  sky = description.parse(text)
  viewpoint: Viewpoint = match at {
    none => :whole_world
    some(name) if is_local => :local(place_named(sky, name))
    some(name) => :at(place_named(sky, name))
  }

  edition = Edition(sky, times, viewpoint)
  var paged = List<u8>()
  with Paper = FakePaper {} {
    print_almanac(edition, size, piece => Paper.print(piece))
    paged = Paper.printed()
  }

  var plain = List<u8>()
  found = sighting.find(sky, edition.watches, times, viewpoint.place())
  almanac.write(edition, found, piece => plain.extend(piece))
  expect paged.utf8() == plain.utf8()
  paged.into_text() else panic("an almanac is text")
}

test "a year has one heading, however many spans it takes and whichever of them are empty" {
  times = Timeline { first: 0, last: 80 * 1440 - 1, stride: 240 }
  expect agreed_almanac(circles.replace("180", "20"), times, each(7, 100, 240, 1000)).count("Year")
    == 2
}

test "the pages of a wild sky say what the plain writer does" (_seed: u64) {
  text = examples.any_sky()
  trace(text)
  stride = sim.one_of([7, 60, 1440])
  first = Sim.below(10_000_000_000)
  _ = agreed_almanac(text, Timeline { first, last: first + 400 * stride, stride }, 300)
}

test "the pages from a place in a wild sky say what the plain writer does" (_seed: u64) {
  text = examples.any_sky_with_place()
  trace(text)
  first = sim.one_of([0, 1_000_000_000]) + Sim.below(1_000_000)
  times = Timeline { first, last: first + 2000, stride: sim.one_of([7, 60, 1440]) }
  expect not agreed_almanac(text, times, 1 + Sim.below(40), at: "Camp").contains("NaN")
}

test "the pages on a place's own clock say what the plain writer does" (_seed: u64) {
  text = examples.any_sky_with_place()
  trace(text)

  // These begin with year 1, or run into year 2.
  first = sim.one_of([0, 40 * 1440 - 1000])
  times = Timeline { first, last: first + 2000, stride: sim.one_of([7, 60, 1440]) }
  _ = agreed_almanac(text, times, 1 + Sim.below(40), at: "Camp", is_local: true)
}

test "long names, long days and leap days are written as the plain writer does" {
  name = each("É", "Ö".repeat(7), "Ö".repeat(15), "Ö".repeat(100))
  hours = each(1, 24, 1000)
  text = (circles + examples.moon("Mene", "Earth", 2e5, 9.0) + examples.planet("Mars", 2.0, 900.0))
    .replace("calendar", "calendar\nhours {hours}\nleap Fall every 2\nera AF")
    .replace("Spring 180", "{name} 9")
    .replace("180", "12")
    .replace("Sol", "Sol{name}")
    .replace("Luna", "Luna{name}")
  times = Timeline { first: 0, last: 65 * hours * 60, stride: hours * 4 }
  written = agreed_almanac(text, times, 600)
  for sight in ["Total eclipse", "Annular eclipse", "Double full moon", "Conjunction"] {
    expect written.contains(sight)
  }
}

test "an almanac that takes several pages is whole" {
  text = circles.replace("Luna", "Luna".repeat(each(600, 20_000)))
  times = Timeline { first: 0, last: 400 * 1440, stride: 240 }
  expect agreed_almanac(text.replace("27.69", "7.69"), times, 500).size > page_size
}

test "an almanac on a place's own clock that takes several pages is whole" {
  text = circles.replace("Luna", "Luna".repeat(2000)).replace("27.69", "7.69")
    + "place Camp\nlatitude 0\nlongitude {each(-180, 180)}\n"
  times = Timeline { first: 0, last: 400 * 1440, stride: 240 }
  expect agreed_almanac(text, times, 500, at: "Camp", is_local: true).size > page_size
}

test "spans are printed in order, whichever core finishes first" {
  times = Timeline { first: 0, last: 80 * 1440 - 1, stride: 240 }
  simulate(only: [], () => {
    expect agreed_almanac(circles, times, 60).ends_with("\n6 events.\n")
  })
}
