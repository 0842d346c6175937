// Finds entries and settings by words. It never looks at a model, so nothing is hidden from it.
import unicode
import ./setup { EntryId, SettingId, Setup }

// Returns the entries that have every word of the query. Those that have them all in their own
// title or name come before those that need their help text or their menus' titles.
pub fn entries(setup: Setup, query: Str) -> List<EntryId> {
  words = words_of(query)
  var direct = List<EntryId>(), indirect = List<EntryId>()
  for id: EntryId, entry in setup.entries {
    name: Str = if entry.kind is :option(setting) { setup.settings[setting].name } else { "" }
    if has_all("{entry.title} {name}", words) {
      direct.push(id)
    } else if has_all("{setup.path(id)} {name} {entry.help}", words) {
      indirect.push(id)
    }
  }

  direct + indirect
}

// Returns the facts and variables that have every word. The other settings are found as entries.
pub fn settings_outside_menus(setup: Setup, query: Str) -> List<SettingId> {
  words = words_of(query)
  var found = List<SettingId>()
  for id: SettingId, setting in setup.settings {
    if setting.source is :option(_) { continue }
    if has_all("{setting.title} {setting.name}", words) { found.push(id) }
  }

  found
}

fn words_of(query: Str) -> List<Text> { unicode.fold_full(query).words().map(word => copy word) }

fn has_all(text: Str, words: [Text]) -> Bool {
  folded = unicode.fold_full(text)
  words.all(word => folded.contains(word))
}
