// What a description of the setup menus holds. It's the same for every model.
import ./condition { Condition, Values }

pub type SettingId = index of Setup.settings
pub type EntryId = index of Setup.entries

// The entries are in the order they're shown, and each comes after the menu that it's in.
pub data Setup { settings: List<Setting>, entries: List<Entry> }
  where every at, entry in entries {
    if entry.menu is some(menu) { Int(menu) < at }
  }

// Anything that has a value for a condition to read.
pub data Setting { name: Text, title: Text, domain: Domain, source: Source }

// The value of a choice is its position in the list.
pub type Domain = choices(List<Text>) | range(low: Int, high: Int)

pub type Source =
  | option(EntryId)  // set in the menus
  | variable         // saved, but in no menu
  | fact             // given by the hardware, so nobody can change it

// A line in a menu. `menu` is none at the top level.
pub data Entry { title: Text, kind: Kind, menu: EntryId?, help: Text = "", rules: List<Rule> = [] }

pub type Kind = menu | option(SettingId) | action
pub type Effect = hide | gray

// A `hide if` or a `gray if`. `text` is its condition as it's written on `line`.
pub data Rule { effect: Effect, condition: Condition, text: Text, line: Int }

// Returns the menus around an entry, from the outermost, and then the entry itself.
pub fn Setup.trail(self, id: EntryId) -> List<EntryId> {
  menu = @entries[id].menu else return [id]
  var trail = @trail(menu)
  trail.push(id)
  trail
}

// The number that a word spells, however large it is.
pub spec fn spelled_number(word: [u8]) -> Int? {
  if not word.starts_with("0x") { return parsed_int(word) }

  digits = word[2..]
  if digits.size == 0 or any digit in digits { digit_of(digit) >= 16 } { return none }
  value_of_digits(digits, 16)
}

// Reads a decimal number, or a hexadecimal one that starts with 0x.
pub fn parse_number(word: Str) -> Int fails ParseError {
  // A number is never read as a different one, and never said not to be one.
  claim if succeeds { spelled_number(word.bytes) == result }
  claim (fails :malformed) == (spelled_number(word.bytes) is none)
  claim succeeds == (spelled_number(word.bytes) is some(n) and -(1 << 63) <= n < 1 << 63)

  digits = word.strip_prefix("0x") else return word.parse_int()
  if digits.is_empty() or not digits.bytes.all(byte => byte.to_digit(16) is not none) {
    fail ParseError.malformed
  }

  digits.parse_digits(16) else fail ParseError.too_large
}

pub fn Domain.allows(self, value: Int) -> Bool {
  match self {
    :choices(names) => 0 <= value < names.size
    :range(low, high) => low <= value <= high
  }
}

// Each saved value is one that its setting allows.
pub spec fn are_allowed(setup: Setup, values: Values) -> Bool {
  every id, value in values {
    setup.settings.get(Int(id)) is some(setting) and setting.domain.allows(value)
  }
}

// Returns none unless the word is one of the domain's values.
pub fn Domain.parse(self, word: Str) -> Int? {
  value: Int = match self {
    :choices(names) => try names.find_where(name => name == word)
    :range(_, _) => parse_number(word) catch _ { return none }
  }

  if @allows(value) { value } else { none }
}

pub fn Domain.describe(self) -> Text {
  match self {
    :choices(names) => names.join(", ")
    :range(low, high) => "{low}..{high}"
  }
}

// Returns a table to look settings up by their names.
pub fn ids_by_name(settings: [Setting]) -> Map<Text, SettingId> {
  var ids = Map<Text, SettingId>()
  for at, setting in settings { ids[setting.name] = SettingId(at) }
  ids
}

pub fn Domain.value_text(self, value: Int) -> Text {
  match self {
    :choices(names) => names[value]
    :range(_, _) => "{value}"
  }
}

// Returns the titles on an entry's trail, as in "Startup > Network Boot > PXE Boot".
pub fn Setup.path(self, id: EntryId) -> Text {
  @trail(id).map(step => copy @entries[step].title).join(" > ")
}

pub fn Setup.entries_where(self, is_wanted: fn(EntryId) -> Bool) -> List<EntryId> {
  List.filled_by(@entries.size, at => EntryId(at)).filter(id => is_wanted(id))
}

pub fn Setup.entries_in(self, menu: EntryId?) -> List<EntryId> {
  @entries_where(id => @entries[id].menu == menu)
}

// Returns the entries whose own conditions read a setting.
pub fn Setup.readers_of(self, setting: SettingId) -> List<EntryId> {
  @entries_where(id => @entries[id].rules.any(rule => rule.condition.settings().has(setting)))
}
