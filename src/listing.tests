import ./calendar

test "entries that tie stay in order, in a span of any length" {
  last = each(100, calendar.max_minute)
  entries =
    List.filled_by(2000, i => Entry { watch: i, begins: 0, peak: last / 7 * (i % 8), ends: last })
  expect by_peak(entries, 0, last) == entries.sorted_by(entry => (entry.peak, entry.watch))
}
