// The layout of a description: headings such as `moon Sela`, each followed by lines such as
// `radius 1700`. What the values mean is up to the description module.
import unicode

// What's wrong with a description, in words for its author. There's no line if something's missing.
pub data Mistake { line: Int?, message: Text }

const orbit_keys = "radius distance period eccentricity inclination node periapsis phase"

pub table Kind | is_named: Bool | keys: Str {
  sun          | true           | "radius"
  planet       | true           | orbit_keys
  moon         | true           | "orbits {orbit_keys}"
  place        | true           | "latitude longitude"
  calendar     | false          | "hours month leap era"
  almanac      | false          | "home epoch conjunction full tilt midsummer"
}

fn Kind.has(self, key: Str) -> Bool { @keys.words().has(key) }

pub data Field { line: Int, key: Text, value: Text }
pub data Section { line: Int, kind: Kind, name: Text, fields: List<Field> = [] }

pub fn parse(text: Str) -> List<Section> {
  var sections = List<Section>()
  for index, source in text.trim_prefix("\u{feff}").lines() {
    line = index + 1
    if unicode.trim(source).char_list().any(is_line_break) {
      fail Mistake { line, message: "this line has an unusual line break in it. Use LF or CR LF" }
    }

    words = source.cut('#').0.words().list()
    if words.any(word => word.char_list().any(c => c.is_unsafe_to_print())) {
      fail Mistake { line, message: "this line has a control character" }
    }

    key = words.first() else continue
    value = words[1..].join(" ")
    if Kind.from_name(key) is some(kind) {
      check_is_one_line(line, kind, words)
      sections.push(heading(line, kind, value))
    } else if edit sections.last() is some(section) {
      if section.kind.has(key) { check_is_one_line(line, section.kind, words) }
      section.add(Field { line, key, value })
    } else {
      fail Mistake {
        line,
        message: "expected sun, planet, moon, place, calendar or almanac, not `{key}`",
      }
    }
  }

  sections
}

// An editor may start a new line at any of these, so what follows one mustn't pass as a comment or
// as part of a name.
fn is_line_break(c: Char) -> Bool {
  c is '\r' | '\u{b}' | '\u{c}' | '\u{85}' | '\u{2028}' | '\u{2029}'
}

// A name may have spaces, so without this it could swallow a line that's run into it. `kind` is
// that of the section that the line begins or is in.
fn check_is_one_line(line: Int, kind: Kind, words: [Str]) {
  if not is_number(words[words.size - 1]) { return }
  for cut in 1..words.size {
    if kind.has(words[cut]) and is_whole_line(words[0], words[1..cut]) {
      (first, rest) = (words[..cut].join(" "), words[cut..].join(" "))
      fail Mistake {
        line,
        message: "`{first}` and `{rest}` are run together, and each needs its own line",
      }
    }
  }
}

// Says whether a heading or a keyword has all the words that it needs, even if they're out of range
// or name nothing.
fn is_whole_line(key: Str, value: [Str]) -> Bool {
  if Kind.from_name(key) is some(kind) { return kind.is_named == (not value.is_empty()) }
  match key {
    "home" | "orbits" | "era" => not value.is_empty()
    "month" => value is [_, .., days] and is_number(days)
    "leap" => value is [_, .., "every", years] and is_number(years)
    "midsummer" => value is [day, _, ..] and is_number(day)
    "radius" | "distance" => value is [length] | [length, "km" | "au"] and is_number(length)
    else => value is [number] and is_number(number)
  }
}

fn is_number(word: Str) -> Bool { word.to_float() is not none }

fn heading(line: Int, kind: Kind, name: Str) -> Section {
  if kind.is_named and name.is_empty() {
    fail Mistake { line, message: "this {kind.name} needs a name" }
  }

  if not kind.is_named and not name.is_empty() {
    fail Mistake { line, message: "`{kind.name}` goes on a line by itself" }
  }

  Section { line, kind, name }
}

fn Section.add(edit self, take field: Field) {
  if not @kind.has(field.key) {
    choices = @kind.keys.replace(" ", ", ")
    fail field.mistake("{@title()} can't have `{field.key}`. It can have: {choices}")
  }

  if field.value.is_empty() { fail field.mistake("`{field.key}` needs a value") }
  if field.key != "month" and @get(field.key) is some(first) {
    fail field.mistake("`{field.key}` was already given on line {first.line}")
  }

  @fields.push(field)
}

fn Section.title(self) -> Text {
  if @kind.is_named { @name } else { "the {@kind.name}" }
}

pub fn Section.get(self, key: Str) -> read Field? { @fields.first_where(field => field.key == key) }

pub fn Section.required(self, key: Str) -> read Field {
  @get(key) else fail @mistake("{@title()} needs a line for `{key}`")
}

pub fn Section.mistake(self, message: Str) -> Mistake { Mistake { line: @line, message } }
pub fn Field.mistake(self, message: Str) -> Mistake { Mistake { line: @line, message } }

// Returns the section of a kind that a description has exactly one of.
pub fn only(sections: [Section], kind: Kind) -> Section {
  found = sections.filter(section => section.kind == kind)
  if found.get(1) is some(second) { fail second.mistake("there can be only one {kind.name}") }
  found.first() else fail Mistake { line: none, message: "there's no `{kind.name}` section" }
}

pub fn Field.number(self, low: F64, high: F64) -> F64 {
  claim if succeeds { low <= result <= high and @value.to_float() == result }
  claim succeeds == (@value.to_float() is some(given) and low <= given <= high)

  if @value.to_float() is some(number) and low <= number <= high { return number }
  fail @mistake("`{@key}` needs a number from {low} to {high}, not `{@value}`")
}

pub fn Field.count(self, high: Int) -> Int {
  claim if succeeds { 1 <= result <= high and @value.to_int() == result }
  claim succeeds == (@value.to_int() is some(given) and 1 <= given <= high)

  if @value.to_int() is some(count) and 1 <= count <= high { return count }
  fail @mistake("`{@key}` needs a whole number from 1 to {high}, not `{@value}`")
}

// Returns the field's number, or `otherwise` if the section leaves it out.
pub fn Section.number_or(self, key: Str, otherwise: F64, low: F64, high: F64) -> F64 {
  field = @get(key) else return otherwise
  field.number(low, high)
}
