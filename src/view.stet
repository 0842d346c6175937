// The frame around every page: the models at the top, and the keys at the bottom.
import unicode
import extra/term_ui as ui
import extra/tui { Run, Style }
import ./app { App }
import ./compare_page
import ./entry_page
import ./fleet { Fleet }
import ./menu_page
import ./search_page
import ./setting_page
import ./widgets { muted }

const chosen_model = Style { color: :cyan, bold: true }

// This runs again after every key, so change the state only inside a handler.
pub fn show(edit app: App, fleet: Fleet) {
  // Tab would otherwise move the focus, which always belongs on a page's list or input.
  ui.intercept_keys(event => {
    :key(:tab, mods) = event else return false
    app.switch_model(fleet, if mods.has_shift { -1 } else { 1 })
    true
  })

  model_bar(app, fleet)
  if not app.links.is_empty() and ui.is_pressed(:enter, help: "open") { app.open_selected(fleet) }
  if app.can_go_back() and ui.is_pressed(:escape, help: "back") { app.go_back(fleet) }
  match app.page {
    :menu(menu) => menu_page.show(edit app, fleet, menu)
    :entry(id) => entry_page.show(edit app, fleet, id)
    :setting(id) => setting_page.show(edit app, fleet, id)
    :search(query) => search_page.show(edit app, fleet, query)
    :comparison(id) => compare_page.show_entry(edit app, fleet, id)
    :differences => compare_page.show_differences(edit app, fleet)
  }

  if app.page is not :search(_) { letter_keys(edit app, fleet) }
  ui.key_help()
}

// These are for every page but the search, where they'd be typed into the query.
fn letter_keys(edit app: App, fleet: Fleet) {
  if ui.is_pressed(:char('/'), help: "search") { app.visit(fleet, :search("")) }

  if app.subject(fleet) is some(id) {
    if app.page is not :menu(_) and ui.is_pressed(:char('m'), help: "menu") {
      app.locate(fleet, id)
    }

    if app.page is not :comparison(_) and ui.is_pressed(:char('c'), help: "compare") {
      app.visit(fleet, :comparison(id))
    }
  }

  if app.page is not :differences and ui.is_pressed(:char('d'), help: "diff") {
    app.visit(fleet, :differences)
  }

  if ui.is_pressed(:right) { app.switch_model(fleet, 1) }
  if ui.is_pressed(:left) { app.switch_model(fleet, -1) }
  if ui.is_pressed(:char('q'), help: "quit") { ui.quit() }
}

// Names all the models if there's room, and otherwise just the chosen one, in full.
fn model_bar(app: App, fleet: Fleet) {
  ui.row(gap: 1, () => {
    ui.label("Model:")
    ui.with_size(height: :fit, (columns, _) => ui.row(() => {
      if fleet.models.sum(model => unicode.display_width(model.name) + 2) > columns {
        name = Run { text: "[{fleet.models[app.model].name}]", style: chosen_model }
        place = Run { text: " {Int(app.model) + 1} of {fleet.models.size}" }
        ui.styled_text([name, place], width: :fill)
        return
      }

      for at, model in fleet.models {
        if at == Int(app.model) {
          ui.label("[{model.name}]", style: chosen_model)
        } else {
          ui.label(" {model.name} ")
        }
      }
    }))

    if fleet.models.size > 1 { ui.label("Tab switches", style: muted) }
  })
}
