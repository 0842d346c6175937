// One setting: its value on each model, its option, and the entries that depend on it.
import extra/term_ui as ui
import ./app { App }
import ./explanation
import ./fleet { Fleet }
import ./setup { SettingId }
import ./widgets { muted, strong }

pub fn show(edit app: App, fleet: Fleet, id: SettingId) {
  setup = fleet.setup
  model = fleet.models[app.model]
  setting = setup.settings[id]
  on_each = fleet.models.map(other => "{other.name} {widgets.value_text(setup, id, other.values)}")
  ui.column(height: :at_most(8), padding: (1, 0), () => {
    ui.label("{setting.title} ({setting.name})", style: strong)
    value = if model.values.has(id) {
      widgets.value_text(setup, id, model.values)
    } else {
      "missing"
    }

    ui.text("On {model.name} it's {value} ({explanation.whereabouts(setup, id, model)}).")
    ui.label("Values: {setting.domain.describe()}", style: muted)
    ui.text("By model: {on_each.join(", ")}", style: muted)
  })

  ui.panel("Where it's used", padding: (1, 0), () => {
    if app.links.is_empty() { ui.label("No condition reads it.", style: muted) }
    app.select(ui.list("uses", app.links.size, app.selected, row => {
      :entry(entry) = app.links[row] else panic("a setting links only to entries")
      ui.row(gap: 1, () => {
        ui.label(
          if setting.source == :option(entry) { "Set by" } else { "Read by" },
          width: :fixed(7),
        )
        widgets.path_cell(setup, entry, row == app.selected)
        widgets.visibility_label(model.visibility(entry))
      })
    }))
  })
}
