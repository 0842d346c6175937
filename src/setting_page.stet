// One setting: its value on each model, its option, and the entries that depend on it.
import extra/term_ui as ui
import ./app { App }
import ./condition { Values }
import ./explanation
import ./fleet { Fleet, Model }
import ./setup { SettingId, Setup }
import ./widgets { muted, strong }

pub fn show(edit app: App, fleet: Fleet, id: SettingId) {
  ui.with_size((_, room) => ui.column(height: :fill, () => {
    // The name makes the scrolling start afresh for another setting or model.
    ui.component("{Int(id)} on {Int(app.model)}", () => ui.with_size(height: :fit, (_, rows) => {
      ui.scroll("details", takes_focus: false, height: :at_most(room / 2), () => {
        details(fleet, id, fleet.models[app.model])
      })

      // While the text has room to spare, PgUp and PgDn are left to the list. A question takes them
      // too.
      if rows >= room / 2 and app.question is none { widgets.scroll_keys("details", rows) }
    }))

    where_used(edit app, fleet, id)
  }))
}

fn details(fleet: Fleet, id: SettingId, model: Model) {
  setup = fleet.setup
  setting = setup.settings[id]
  on_each = fleet.models.map(
    other => "{widgets.marked_name(other)} {widgets.value_text(setup, id, other.values)}"
  )
  ui.column(padding: (1, 0), () => {
    ui.text("{setting.title} ({setting.name})", style: strong)
    value = value_in_words(setup, id, model.values)
    ui.text("On {model.name} it's {value} ({explanation.whereabouts(setup, id, model)}).")
    if model.values.get(id) != model.saved.get(id) {
      ui.text(
        "That's tried. The saved value is {value_in_words(setup, id, model.saved)}.",
        style: widgets.tried,
      )
    }

    ui.text("Values: {setting.domain.describe()}", style: muted)
    ui.text("By model: {on_each.join(", ")}", style: muted)
  })
}

fn value_in_words(setup: Setup, id: SettingId, values: Values) -> Text {
  if values.has(id) { widgets.value_text(setup, id, values) } else { "missing" }
}

fn where_used(edit app: App, fleet: Fleet, id: SettingId) {
  setup = fleet.setup
  model = fleet.models[app.model]
  setting = setup.settings[id]
  ui.panel("Where it's used", padding: (1, 0), () => {
    if app.links.is_empty() { ui.label("No condition reads it.", style: muted) }
    app.select(ui.list("uses", app.links.size, app.selected, row => {
      :entry(entry) = app.links[row] else panic("a setting links only to entries")
      ui.row(gap: 1, () => {
        ui.label(
          if setting.source == :option(entry) { "Set by" } else { "Read by" },
          width: :fixed(7),
        )
        widgets.path_cell(setup, entry, row == app.selected)
        widgets.visibility_label(model.visibility(entry))
      })
    }))
  })
}
