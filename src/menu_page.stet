// One menu, as the chosen model would show it.
import extra/term_ui as ui
import extra/tui { Style }
import ./app { App }
import ./fleet { Fleet, Model }
import ./setup { EntryId, Setup }
import ./widgets { muted }

pub fn show(edit app: App, fleet: Fleet, menu: EntryId?) {
  setup = fleet.setup
  model = fleet.models[app.model]
  title = if menu is some(id) { setup.path(id) } else { "Setup" }
  widgets.page_panel(title, () => {
    if menu is some(id) and model.visibility(id) != :shown {
      visibility = model.visibility(id)
      ui.label(
        "This menu {visibility.predicate} on {model.name}.",
        style: widgets.style_of(visibility),
      )
    }

    app.select(ui.list("entries", app.links.size, app.selected, row => {
      :entry(id) = app.links[row] else panic("a menu links only to entries")
      entry_row(setup, model, id, row == app.selected)
    }))

    hidden_count = setup.entries_in(menu).count(id => model.visibility(id) == :hidden)
    if hidden_count > 0 and not app.shows_hidden {
      ui.label("{hidden_count.with_noun("hidden entry", "hidden entries")} left out", style: muted)
    }
  })

  if app.selected_link() is :entry(id) and ui.is_pressed(:char('e'), help: "why") {
    app.visit(fleet, :entry(id))
  }

  if menu is some(id) and ui.is_pressed(:backspace) { app.locate(fleet, id) }

  if ui.is_pressed(:char('h'), help: "hidden") { app.toggle_hidden(fleet) }
}

fn entry_row(setup: Setup, model: Model, id: EntryId, is_selected: Bool) {
  entry = setup.entries[id]
  visibility = model.visibility(id)
  style = Style { dim: visibility is :grayed | :hidden, bold: entry.kind is :menu }
  value = match entry.kind {
    :menu => ">"
    :option(setting) => "[{widgets.value_text(setup, setting, model.values)}]"
    :action => ""
  }

  ui.row(gap: 1, () => {
    widgets.cell(entry.title, is_selected, style, width: :weighted(2))
    widgets.cell(value, is_selected, style)
    if visibility == :shown {
      ui.label("", width: :fixed(widgets.visibility_width))
    } else {
      widgets.visibility_label(visibility)
    }
  })
}
