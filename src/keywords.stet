// The kinds of section, the lines that each can have, and the form of each line's value. A new
// keyword needs a row in the table here, and the description module then gives it its meaning.

pub table Kind | is_named: Bool {
  sun          | true
  planet       | true
  moon         | true
  place        | true
  calendar     | false
  almanac      | false
}

// Refusals list a section's keywords in this order.
pub table Keyword | form: Form         | kinds: [Kind] {
  orbits          | :name              | [:moon]
  radius          | :length            | [:sun, :planet, :moon]
  distance        | :length            | [:planet, :moon]
  period          | :number            | [:planet, :moon]
  eccentricity    | :number            | [:planet, :moon]
  inclination     | :number            | [:planet, :moon]
  node            | :number            | [:planet, :moon]
  periapsis       | :number            | [:planet, :moon]
  phase           | :number            | [:planet, :moon]
  latitude        | :number            | [:place]
  longitude       | :number            | [:place]
  hours           | :number            | [:calendar]
  month           | :name_and_number   | [:calendar]
  leap            | :name_every_number | [:calendar]
  era             | :name              | [:calendar]
  home            | :name              | [:almanac]
  epoch           | :number            | [:almanac]
  conjunction     | :number            | [:almanac]
  full            | :number            | [:almanac]
  tilt            | :number            | [:almanac]
  midsummer       | :number_and_name   | [:almanac]
}

pub fn Kind.keywords(self) -> List<Keyword> { Keyword.all.filter(key => key.kinds.has(self)) }

// Returns none unless the word is one of this kind's own keywords.
pub fn Kind.keyword(self, word: Str) -> Keyword? {
  key = try Keyword.from_name(word)
  if key.kinds.has(self) { key } else { none }
}

// A name may be several words.
pub type Form =
  | name               // Old King
  | number             // 27.8
  | length             // 6400, 6400 km or 1.5 au
  | name_and_number    // Long Gold 46
  | name_every_number  // Long Gold every 4
  | number_and_name    // 23 Long Gold

// A value's parts, of which those that its form lacks are empty. `digits` is whatever stands where
// the number should, which may not be one.
pub data Parts { name: Str = "", digits: Str = "", is_in_au: Bool = false }

// Returns none if a value doesn't have this form. Its words have one space between them.
pub fn Form.split(self, value: Str) -> Parts? {
  if value.is_empty() { return none }
  match self {
    :name => Parts { name: value }
    :number => Parts { digits: value }
    :length => {
      (digits, unit) = value.cut(' ')
      match unit else "km" {
        "km" => Parts { digits }
        "au" => Parts { digits, is_in_au: true }
        else => none
      }
    }
    :name_and_number => {
      (name, digits) = value.cut_last(' ')
      Parts { name, digits: try digits }
    }
    :name_every_number => {
      (start, digits) = value.cut_last(' ')
      Parts { name: try start.strip_suffix(" every"), digits: try digits }
    }
    :number_and_name => {
      (digits, name) = value.cut(' ')
      Parts { name: try name, digits }
    }
  }
}

// Says whether a value has all the words that it needs, even if they're out of range or name
// nothing.
pub fn Form.is_whole(self, value: Str) -> Bool {
  parts = @split(value) else return false
  self == :name or is_number(parts.digits)
}

pub fn is_number(word: Str) -> Bool { word.to_float() is not none }

test Form.is_whole {
  :name, "Old King"                       => true
  :name, ""                               => false
  :number, "-2.5e1"                       => true
  :number, "1 2"                          => false
  :length, "1.5 au"                       => true
  :length, "1.5 miles"                    => false
  :length, "au"                           => false
  :name_and_number, "Long Gold 46"        => true
  :name_and_number, "46"                  => false
  :name_and_number, "Long Gold"           => false
  :name_every_number, "Long Gold every 4" => true
  :name_every_number, "every 4"           => false
  :number_and_name, "23 Long Gold"        => true
  :number_and_name, "23"                  => false
}
