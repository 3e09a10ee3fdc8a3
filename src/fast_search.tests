import ./description
import ./examples { Shapes }
import ./plain_search

test "the runs are the plain search's, down to their peaks" (
  shapes: Shapes,
  first: u32,
  length: u8,
) {
  seen = description.parse(shapes.description())
  watches = watch.all_in(seen)
  times = Timeline { first, last: Int(first) + 120 * Int(length), stride: 60 }
  everything: List<Window> = [Window { from: 0, to: times.steps() }]
  expect search(seen, watches, times, watches.map(_ => everything)).map(found => found.runs)
    == plain_search.search(seen, watches, times)
}
