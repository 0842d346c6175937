// What the chosen model's trials have changed: its settings, and then its entries' visibility.
import extra/term_ui as ui
import ./app { App }
import ./fleet { Fleet, Model }
import ./pages { Link }
import ./setup { Setup }
import ./visibility
import ./widgets

pub fn show(edit app: App, fleet: Fleet) {
  model = fleet.models[app.model]
  widgets.page_panel("What the trials changed on {model.name}", () => {
    if app.links.is_empty() { ui.text("Nothing differs from its file.") }
    app.select(ui.list("changes", app.links.size, app.selected, row => {
      change_row(fleet.setup, model, app.links[row], row == app.selected)
    }))
  })
}

fn change_row(setup: Setup, model: Model, link: Link, is_selected: Bool) {
  match link {
    :setting(id) => widgets.kind_row("Setting", () => {
      before = widgets.value_text(setup, id, model.saved)
      after = widgets.value_text(setup, id, model.values)
      ui.text("{setup.settings[id].name} from {before} to {after}", width: :fill)
    })
    :entry(id) => widgets.kind_row("Entry", () => {
      widgets.path_cell(setup, id, is_selected)
      widgets.visibility_change(visibility.of(setup, id, model.saved), model.visibility(id))
    })
    :fix(_) => panic("trials change only settings and entries")
  }
}
