// Finds entries and settings by words. It never looks at a model, so nothing is hidden from it.
part proofs/search

import unicode
import ./setup { EntryId, SettingId, Setup }

spec fn folded(text: [u8]) -> [u8] { unicode.fold_full_spec(utf8_chars(text)) }

// The text has each of these words, in any case.
pub spec fn has_words(text: [u8], words: [Text]) -> Bool {
  every word in words { folded(text).contains(word) }
}

// Returns the entries that have every word of the query. Those that have them all in their own
// title or name come before those that need their help text or their menus' titles.
pub fn entries(setup: Setup, query: Str) -> List<EntryId> {
  claim every id: EntryId {
    result.has(id) == (Int(id) < setup.entries.size and is_match(setup, id, words_of(query)))
  }

  // Whatever its conditions are, an entry is found by any words from its title.
  claim every id: EntryId {
    if setup.entries.get(Int(id)) is some(entry) and has_words(entry.title, words_of(query)) {
      result.has(id)
    }
  }

  words = words_of(query)
  var direct = List<EntryId>(), indirect = List<EntryId>()
  for id: EntryId, _ in setup.entries {
    if is_direct_match(setup, id, words) {
      direct.push(id)
    } else if is_indirect_match(setup, id, words) {
      indirect.push(id)
    }
  }

  direct + indirect
}

pub fn is_match(setup: Setup, id: EntryId, words: [Text]) -> Bool {
  is_direct_match(setup, id, words) or is_indirect_match(setup, id, words)
}

fn is_direct_match(setup: Setup, id: EntryId, words: [Text]) -> Bool {
  claim if has_words(setup.entries[id].title, words) { result }

  title = setup.entries[id].title
  rest = " {name_of(setup, id)}"
  proof folding_keeps_start(title, rest)

  has_all(title + rest, words)
}

fn is_indirect_match(setup: Setup, id: EntryId, words: [Text]) -> Bool {
  has_all("{setup.path(id)} {name_of(setup, id)} {setup.entries[id].help}", words)
}

fn name_of(setup: Setup, id: EntryId) -> Str {
  if setup.entries[id].kind is :option(setting) { setup.settings[setting].name } else { "" }
}

// Returns the facts and variables that have every word. The other settings are found as entries.
pub fn settings_outside_menus(setup: Setup, query: Str) -> List<SettingId> {
  words = words_of(query)
  var found = List<SettingId>()
  for id: SettingId, setting in setup.settings {
    if setting.source is :option(_) { continue }
    if has_all("{setting.title} {setting.name}", words) { found.push(id) }
  }

  found
}

fn words_of(query: Str) -> List<Text> {
  folded_query = unicode.fold_full(unicode.nfc(query))
  unicode.words(folded_query).map(word => copy word)
}

fn has_all(text: Str, words: [Text]) -> Bool {
  claim result == has_words(text, words)

  haystack = unicode.fold_full(text)
  words.all(word => haystack.contains(word))
}
