// Reads one model's saved settings, which are lines such as `fast_boot = on`.
import ./condition { Values }
import ./condition_parser { word_bytes }
import ./setup { Domain, SettingId, Setup, are_allowed, ids_by_name }
import ./source_lines

// A name that isn't in the description is refused, since a typo would pass for a missing value.
pub fn parse(text: Str, setup: Setup) -> Values {
  claim if succeeds { are_allowed(setup, result) }

  ids = ids_by_name(setup.settings)
  var values = Values()
  source_lines.for_each(text, (_, edit input) => {
    name = input.eat_word(word_bytes)
    if name.is_empty() or not input.eat_token("=") { fail input.error("expected `name = value`") }

    id = ids.get(name) else fail input.error("there's no setting named `{name}`")
    if values.has(id) { fail input.error("`{name}` already has a value") }

    domain = setup.settings[id].domain
    values[id] = domain.parse(input.eat_word(word_bytes))
      else fail input.error("`{name}` has to be one of {domain.describe()}")
  })

  values
}

// Reads a value by itself, as it would be written after the `=`.
pub fn parse_value(text: Str, domain: Domain) -> Int? {
  claim if result is some(value) { domain.allows(value) }

  word = text.trim()
  if word.bytes.all(byte => word_bytes.has(byte)) { domain.parse(word) } else { none }
}

// Returns a model's file that holds these values, in the order that the settings are declared.
pub fn text_of(values: Values, setup: Setup) -> Text {
  // Loading it gives exactly these values, and what's missing stays missing.
  claim parse(result, setup) returns read_back and read_back == values

  var text = ""
  for id: SettingId, setting in setup.settings {
    value = values.get(id) else continue
    text.add("{setting.name} = {setting.domain.value_text(value)}\n")
  }

  loaded = parse(text, setup) catch e { panic("line {e.line} can't be read back: {e.message}") }
  if loaded != values { panic("the values would be read back as different ones") }
  text
}
