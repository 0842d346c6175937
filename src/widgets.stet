// Pieces of the screen that several pages use.
import extra/term_ui as ui
import extra/tui { Run, Style }
import ./condition { Values }
import ./fleet { Model }
import ./setup { EntryId, Setting, SettingId, Setup }
import ./visibility { Visibility }

pub const muted = Style { dim: true }
pub const strong = Style { bold: true }
pub const tried = Style { color: :yellow, bold: true }

// The longest of Visibility's labels fits in this.
pub const visibility_width = 13

pub table style_of(visibility: Visibility) -> Style {
  :shown                         => Style { color: :green }
  :grayed                        => Style { color: :yellow }
  :hidden                        => Style { color: :red }
  :maybe_grayed or :maybe_hidden => Style { color: :magenta }
}

pub fn visibility_label(visibility: Visibility) {
  ui.label(visibility.label, style: style_of(visibility), width: :fixed(visibility_width))
}

// As in "hidden to shown".
pub fn visibility_change(before: Visibility, after: Visibility) {
  runs = [
    Run { text: before.label, style: style_of(before) },
    Run { text: " to " },
    Run { text: after.label, style: style_of(after) },
  ]

  ui.styled_text(runs, width: :fixed(2 * visibility_width + " to ".size))
}

// A row of a list that starts with a word for what kind of row it is.
pub fn kind_row(kind: Str, cells: fn()) {
  ui.row(gap: 1, () => {
    ui.label(kind, style: strong, width: :fixed(7))
    cells()
  })
}

// Returns a model's name, with a mark if its values differ from its file.
pub fn marked_name(model: Model) -> Text {
  if model.is_tried { "{model.name} (tried)" } else { model.name }
}

// Text in a row of a list. It's cut to one line, except in the selected row, which has all of it.
pub fn cell(text: Str, is_selected: Bool, style: Style = Style {}, width: ui.Length = :fill) {
  ui.styled_text([Run { text, style }], wraps: is_selected, width: width)
}

// A cell with an entry's title and its menus. The title is first, so that it isn't what gets cut.
pub fn path_cell(setup: Setup, id: EntryId, is_selected: Bool) {
  entry = setup.entries[id]
  menus = if entry.menu is some(menu) { "  {setup.path(menu)}" } else { "" }
  ui.styled_text(
    [Run { text: entry.title }, Run { text: menus, style: muted }],
    wraps: is_selected,
    width: :fill,
  )
}

// A panel that fills the page. A title that's too long for the border wraps inside it instead.
pub fn page_panel(title: Str, children: fn()) {
  ui.with_size((columns, _) => {
    fits = tui.display_width(title) <= columns - 4  // a corner and a space at each end
    ui.panel(if fits { title } else { "" }, padding: (1, 0), () => {
      if not fits { ui.text(title, style: strong) }
      children()
    })
  })
}

// Takes Page Up and Page Down from the list that has the focus, to scroll the text with this name
// and height.
pub fn scroll_keys(name: Str, rows: Size) {
  step = max(rows - 1, 1)
  ui.intercept_keys(event => {
    match event {
      :key(:page_up, _) => ui.scroll_by(name, -step)
      :key(:page_down, _) => ui.scroll_by(name, step)
      else => return false
    }

    true
  })
}

// A missing value is shown as ?, which can't be mistaken for a choice.
pub fn text_of(setting: Setting, value: Int?) -> Text {
  setting.domain.value_text(value else return "?")
}

pub fn value_text(setup: Setup, id: SettingId, values: Values) -> Text {
  text_of(setup.settings[id], values.get(id))
}

// Returns text such as "fast_boot = on, tpm = ?".
pub fn assignments(setup: Setup, ids: [SettingId], values: Values) -> Text {
  ids.map(id => "{setup.settings[id].name} = {value_text(setup, id, values)}").join(", ")
}
