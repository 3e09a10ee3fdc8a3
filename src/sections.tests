fn complaint(text: Str) -> (Int?, Text) {
  _ = parse(text) catch mistake { return (mistake.line, mistake.message) }
  (none, "accepted")
}

test "comments, blank lines, spacing and a byte-order mark don't matter" {
  expect parse("\u{feff}# Notes\r\n\r\nsun  The\tOld Éye # bright\r\n    radius 5\r\n") == [
    Section {
      line: 3,
      kind: :sun,
      name: "The Old Éye",
      fields: [Field { line: 4, key: :radius, value: "5" }],
    },
  ]
}

test "a line that doesn't belong is pointed out" {
  expect complaint("radius 5")
    == (1, "expected sun, planet, moon, place, calendar or almanac, not `radius`")
  expect complaint("\nmoon") == (2, "this moon needs a name")
  expect complaint("calendar Old") == (1, "`calendar` goes on a line by itself")
  expect complaint("sun A\nperiod 5") == (2, "A can't have `period`. It can have: radius")
  expect complaint("calendar\nyear 5")
    == (2, "the calendar can't have `year`. It can have: hours, month, leap, era")
  expect complaint("sun A\nradius") == (2, "`radius` needs a value")
  expect complaint("sun A\nradius 5\nradius 6") == (3, "`radius` was already given on line 2")
  expect complaint("sun A\u{1b}[2J") == (1, "this line has a control character")
  expect complaint("calendar\nmonth A 1\nmonth B 1") == (none, "accepted")
}

fn outline(sections: [Section]) -> List<Text> {
  sections.map(section => "{section.name} {section.fields.map(field => (field.key, field.value))}")
}

test "whatever ends a line, the next is read or else the description is refused" {
  // These are all of Unicode's line breaks.
  ending = each("\n", "\r\n", "\r", "\u{b}", "\u{c}", "\u{85}", "\u{2028}", "\u{2029}")
  before = "calendar\n" + each("", "# A note", "month A 1", "era B", "hours 9 # short")
  after = each("", "# A note", "month D 2", "planet E")
  found = parse(before + ending + after) catch mistake {
    expect mistake.line == 2 and not ending.ends_with("\n")
    return
  }

  expect outline(found) == outline(parse(before + "\n" + after))
}

test "a section that's needed once can't be missing or repeated" {
  expect only(parse("calendar\nsun A"), :sun).name == "A"
  expect only(parse("calendar"), :sun) fails Mistake { line: none, .. }
  expect only(parse("sun A\nsun B"), :sun) fails Mistake { line: some(2), .. }
}

fn field_of(value: Str) -> Field { Field { line: 1, key: :period, value } }

test "a number has to be in its range" {
  expect field_of("2.5e1").number(0.0, 25.0) == 25.0 and field_of("9").count(9) == 9
  bad = field_of(each("26", "-1", "nan", "inf", "1e999", "1,5", "1 2"))
  expect bad.number(0.0, 25.0) fails Mistake { .. }
  expect bad.count(25) fails Mistake { .. }
}

test "a name is kept whole unless it's a whole line and then another that ends in a number" {
  for line in [
    "month Second month 182",
    "month 2 month 30",
    "month Thaw 45 Month Seedfall 46",
    "month Thaw 45 overhours 46",
    "month Thaw 45 tilt 23",
    "leap Second month every 4",
    "era of the long hours",
    "era hours 30",
    "era of hours 30 long",
    "era of hours infinity",
    "era AF # hours 30",
    "moon inclination 5",
    "moon Old radius",
    "moon Sela hours 30",
    "planet Far orbits 2",
  ] {
    expect complaint("calendar\n{line}") == (none, "accepted")
  }
}
