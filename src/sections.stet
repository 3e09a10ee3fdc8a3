// The layout of a description: headings such as `moon Sela`, each followed by lines such as
// `radius 1700`. The keywords module says which lines there are and what form each has, and the
// description module says what they mean.
import unicode
import ./keywords { Keyword, Kind, Parts, is_number }

// What's wrong with a description, in words for its author. There's no line if something's missing.
pub data Mistake { line: Int?, message: Text }

pub data Field { line: Int, key: Keyword, value: Text }
pub data Section { line: Int, kind: Kind, name: Text, fields: List<Field> = [] }

pub fn parse(text: Str) -> List<Section> {
  var sections = List<Section>()
  for index, source in text.trim_prefix("\u{feff}").lines() {
    line = index + 1
    if unicode.trim(source).char_list().any(is_line_break) {
      fail Mistake { line, message: "this line has an unusual line break in it. Use LF or CR LF" }
    }

    words = source.cut('#').0.words().list()
    if words.any(word => word.char_list().any(c => c.is_unsafe_to_print())) {
      fail Mistake { line, message: "this line has a control character" }
    }

    first_word = words.first() else continue
    value = words[1..].join(" ")
    if Kind.from_name(first_word) is some(kind) {
      check_is_one_line(line, kind, words)
      sections.push(heading(line, kind, value))
    } else if edit sections.last() is some(section) {
      key = section.keyword(line, first_word)
      check_is_one_line(line, section.kind, words)
      section.add(Field { line, key, value })
    } else {
      fail Mistake {
        line,
        message: "expected sun, planet, moon, place, calendar or almanac, not `{first_word}`",
      }
    }
  }

  sections
}

// An editor may start a new line at any of these, so what follows one mustn't pass as a comment or
// as part of a name.
fn is_line_break(c: Char) -> Bool {
  c is '\r' | '\u{b}' | '\u{c}' | '\u{85}' | '\u{2028}' | '\u{2029}'
}

// A name may have spaces, so without this it could swallow a line that's run into it. `kind` is
// that of the section that the line begins or is in.
fn check_is_one_line(line: Int, kind: Kind, words: [Str]) {
  if not is_number(words[words.size - 1]) { return }
  for cut in 1..words.size {
    if kind.keyword(words[cut]) is not none and is_whole_line(words[0], words[1..cut].join(" ")) {
      (first, rest) = (words[..cut].join(" "), words[cut..].join(" "))
      fail Mistake {
        line,
        message: "`{first}` and `{rest}` are run together, and each needs its own line",
      }
    }
  }
}

// Says whether a heading or a keyword has all the words that it needs.
fn is_whole_line(first_word: Str, value: Str) -> Bool {
  if Kind.from_name(first_word) is some(kind) { return kind.is_named == (not value.is_empty()) }
  Keyword.from_name(first_word) is some(key) and key.form.is_whole(value)
}

fn heading(line: Int, kind: Kind, name: Str) -> Section {
  if kind.is_named and name.is_empty() {
    fail Mistake { line, message: "this {kind.name} needs a name" }
  }

  if not kind.is_named and not name.is_empty() {
    fail Mistake { line, message: "`{kind.name}` goes on a line by itself" }
  }

  Section { line, kind, name }
}

fn Section.keyword(self, line: Int, word: Str) -> Keyword {
  if @kind.keyword(word) is some(key) { return key }
  choices = @kind.keywords().map(key => key.name).join(", ")
  fail Mistake { line, message: "{@title()} can't have `{word}`. It can have: {choices}" }
}

fn Section.add(edit self, take field: Field) {
  if field.value.is_empty() { fail field.mistake("`{field.key.name}` needs a value") }
  if field.key != :month and @get(field.key) is some(first) {
    fail field.mistake("`{field.key.name}` was already given on line {first.line}")
  }

  @fields.push(field)
}

fn Section.title(self) -> Text {
  if @kind.is_named { @name } else { "the {@kind.name}" }
}

pub fn Section.get(self, key: Keyword) -> read Field? {
  @fields.first_where(field => field.key == key)
}

pub fn Section.required(self, key: Keyword) -> read Field {
  @get(key) else fail @mistake("{@title()} needs a line for `{key.name}`")
}

pub fn Section.mistake(self, message: Str) -> Mistake { Mistake { line: @line, message } }
pub fn Field.mistake(self, message: Str) -> Mistake { Mistake { line: @line, message } }

// Returns the section of a kind that a description has exactly one of.
pub fn only(sections: [Section], kind: Kind) -> Section {
  found = sections.filter(section => section.kind == kind)
  if found.get(1) is some(second) { fail second.mistake("there can be only one {kind.name}") }
  found.first() else fail Mistake { line: none, message: "there's no `{kind.name}` section" }
}

// Returns none if the value doesn't have its keyword's form.
pub fn Field.parts(self) -> Parts? { @key.form.split(@value) }

pub fn Field.number(self, low: F64, high: F64) -> F64 {
  claim if succeeds { low <= result <= high and @value.to_float() == result }
  claim succeeds == (@value.to_float() is some(given) and low <= given <= high)

  if @value.to_float() is some(number) and low <= number <= high { return number }
  fail @mistake("`{@key.name}` needs a number from {low} to {high}, not `{@value}`")
}

pub fn Field.count(self, high: Int) -> Int {
  claim if succeeds { 1 <= result <= high and @value.to_int() == result }
  claim succeeds == (@value.to_int() is some(given) and 1 <= given <= high)

  if @value.to_int() is some(count) and 1 <= count <= high { return count }
  fail @mistake("`{@key.name}` needs a whole number from 1 to {high}, not `{@value}`")
}

// Returns the field's number, or `otherwise` if the section leaves it out.
pub fn Section.number_or(self, key: Keyword, otherwise: F64, low: F64, high: F64) -> F64 {
  field = @get(key) else return otherwise
  field.number(low, high)
}
