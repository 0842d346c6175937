// A query, and all that matches it, hidden or not.
import extra/term_ui as ui
import ./app { App }
import ./fleet { Fleet, Model }
import ./pages { Link }
import ./setup { Setup }
import ./widgets { muted }

pub fn show(edit app: App, fleet: Fleet, query: Str) {
  ui.panel("Search all options", padding: (1, 0), () => {
    var typed = copy query
    is_submitted =
      ui.text_input("query", edit typed, placeholder: "Words from a title, a name or a menu")
    if typed != query { app.search_for(fleet, typed) }

    ui.separator()
    app.select(ui.list("results", app.links.size, app.selected, takes_focus: false, row => {
      result_row(fleet.setup, fleet.models[app.model], app.links[row], row == app.selected)
    }))

    ui.label(app.links.size.with_noun("match", "matches"), style: muted)
    if is_submitted { app.open_selected(fleet) }
  })
}

fn result_row(setup: Setup, model: Model, link: Link, is_selected: Bool) {
  ui.row(gap: 1, () => match link {
    :entry(id) => {
      widgets.path_cell(setup, id, is_selected)
      widgets.visibility_label(model.visibility(id))
    }
    :setting(id) => {
      widgets.cell("{setup.settings[id].title} ({setup.settings[id].name})", is_selected)
      ui.label("in no menu", style: muted, width: :fixed(widgets.visibility_width))
    }
    :fix(_) => panic("a search finds only entries and settings")
  })
}
