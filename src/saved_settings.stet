// Reads one model's saved settings, which are lines such as `fast_boot = on`.
import ./condition { Values }
import ./condition_parser { word_bytes }
import ./setup { Domain, Setup, are_allowed, ids_by_name }
import ./source_lines

// A name that isn't in the description is refused, since a typo would pass for a missing value.
pub fn parse(text: Str, setup: Setup) -> Values {
  claim if succeeds { are_allowed(setup, result) }

  ids = ids_by_name(setup.settings)
  var values = Values()
  source_lines.for_each(text, (_, edit input) => {
    name = input.eat_word(word_bytes)
    if name.is_empty() or not input.eat_token("=") { fail input.error("expected `name = value`") }

    id = ids.get(name) else fail input.error("there's no setting named `{name}`")
    if values.has(id) { fail input.error("`{name}` already has a value") }

    domain = setup.settings[id].domain
    values[id] = domain.parse(input.eat_word(word_bytes))
      else fail input.error("`{name}` has to be one of {domain.describe()}")
  })

  values
}

// Reads a value by itself, as it would be written after the `=`.
pub fn parse_value(text: Str, domain: Domain) -> Int? {
  claim if result is some(value) { domain.allows(value) }

  word = text.trim()
  if word.bytes.all(byte => word_bytes.has(byte)) { domain.parse(word) } else { none }
}
