import sim
import ./description
import ./examples { circles }
import ./spans { Spans }
import ./timeline { Timeline }
import ./watch
import ./events

// Returns the almanac that the pages make, once it's the same as the plain one.
fn agreed_almanac(text: Str, times: Timeline, size: spans.SpanSize) -> Text {
  seen = description.parse(text)
  watches = watch.all_in(seen)
  (cut, press) = (Spans(seen, watches, times, size), Press(seen, watches))
  var page = Page(almanac.preface(seen, times, none)), paged = List<u8>()
  for index in 0..cut.count() {
    press.write(edit page, cut.entries(index), piece => paged.extend(piece))
  }

  page.finish(piece => paged.extend(piece))

  var plain = List<u8>()
  almanac.write(seen, times, none, events.find(seen, watches, times), piece => plain.extend(piece))
  expect paged.utf8() == plain.utf8()
  paged.into_text() else panic("an almanac is text")
}

test "a year has one heading, however many spans it takes and whichever of them are empty" {
  times = Timeline { first: 0, last: 80 * 1440 - 1, stride: 240 }
  expect agreed_almanac(circles.replace("180", "20"), times, each(7, 100, 240, 1000)).count("Year")
    == 2
}

test "the pages of a wild sky say what the plain writer does" (_seed: u64) {
  text = examples.any_sky()
  trace(text)
  stride = sim.one_of([7, 60, 1440])
  first = Sim.below(10_000_000_000)
  _ = agreed_almanac(text, Timeline { first, last: first + 400 * stride, stride }, 300)
}

test "long names, long days and leap days are written as the plain writer does" {
  name = each("É", "Ö".repeat(7), "Ö".repeat(15), "Ö".repeat(100))
  hours = each(1, 24, 1000)
  text = (circles + examples.moon("Mene", "Earth", 2e5, 9.0) + examples.planet("Mars", 2.0, 900.0))
    .replace("calendar", "calendar\nhours {hours}\nleap Fall every 2\nera AF")
    .replace("Spring 180", "{name} 9")
    .replace("180", "12")
    .replace("Sol", "Sol{name}")
    .replace("Luna", "Luna{name}")
  times = Timeline { first: 0, last: 65 * hours * 60, stride: hours * 4 }
  written = agreed_almanac(text, times, 600)
  for sight in ["Total eclipse", "Annular eclipse", "Double full moon", "Conjunction"] {
    expect written.contains(sight)
  }
}

test "an almanac that takes several pages is whole" {
  text = circles.replace("Luna", "Luna".repeat(each(600, 20_000)))
  times = Timeline { first: 0, last: 400 * 1440, stride: 240 }
  expect agreed_almanac(text.replace("27.69", "7.69"), times, 500).size > page_size
}
