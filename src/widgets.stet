// Pieces of the screen that several pages use.
import extra/term_ui as ui
import extra/tui { Run, Style }
import ./condition { Values }
import ./setup { EntryId, SettingId, Setup }
import ./visibility { Visibility }

pub const muted = Style { dim: true }
pub const strong = Style { bold: true }

// The longest of Visibility's labels fits in this.
pub const visibility_width = 13

pub table style_of(visibility: Visibility) -> Style {
  :shown                         => Style { color: :green }
  :grayed                        => Style { color: :yellow }
  :hidden                        => Style { color: :red }
  :maybe_grayed or :maybe_hidden => Style { color: :magenta }
}

pub fn visibility_label(visibility: Visibility) {
  ui.label(visibility.label, style: style_of(visibility), width: :fixed(visibility_width))
}

// The title comes before its menus, so that it isn't what gets cut off on a narrow screen.
pub fn path_label(setup: Setup, id: EntryId) {
  entry = setup.entries[id]
  menus = if entry.menu is some(menu) { "  {setup.path(menu)}" } else { "" }
  ui.styled_text(
    [Run { text: entry.title }, Run { text: menus, style: muted }],
    wraps: false,
    width: :fill,
  )
}

// A missing value is shown as ?, which can't be mistaken for a choice.
pub fn value_text(setup: Setup, id: SettingId, values: Values) -> Text {
  value = values.get(id) else return "?"
  setup.settings[id].domain.value_text(value)
}

// Returns text such as "fast_boot = on, tpm = ?".
pub fn assignments(setup: Setup, ids: [SettingId], values: Values) -> Text {
  ids.map(id => "{setup.settings[id].name} = {value_text(setup, id, values)}").join(", ")
}
