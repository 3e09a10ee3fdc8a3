import ./description
import ./examples { circles }
import ./spans { Spans }
import ./timeline { Timeline }
import ./watch

// Returns the almanac that the pages make, once it's the same as the plain one.
fn agreed_almanac(text: Str, times: Timeline, size: spans.SpanSize) -> Text {
  seen = description.parse(text)
  watches = watch.all_in(seen)
  (cut, press) = (Spans(seen, watches, times, size), Press(seen))
  var book = Book {}, paged = almanac.preface(seen, times, none).into_bytes()
  for index in 0..cut.count() { paged.extend(book.add(press.page(cut.events(index)))) }
  paged.extend(almanac.closing(book.events))

  var plain = List<u8>()
  almanac.write(seen, times, none, events.find(seen, watches, times), piece => plain.extend(piece))
  expect paged.utf8() == plain.utf8()
  paged.into_text() else panic("an almanac is text")
}

test "a year has one heading, however many pages it takes and whichever of them are empty" {
  times = Timeline { first: 0, last: 80 * 1440 - 1, stride: 240 }
  expect agreed_almanac(circles.replace("180", "20"), times, each(7, 100, 240, 1000)).count("Year")
    == 2
}
