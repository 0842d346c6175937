// Tables with a column for each model: one entry and its settings, or all the entries that differ.
import unicode
import extra/term_ui as ui
import extra/tui { Style }
import ./app { App, Link }
import ./explanation
import ./fleet { Fleet, Model }
import ./setup { EntryId }
import ./widgets { muted }

// The first column keeps at least this much room.
const name_width = 24

pub fn show_entry(edit app: App, fleet: Fleet, id: EntryId) {
  setup = fleet.setup
  widgets.page_panel("Compare {setup.path(id)}", () => {
    model_table(edit app, fleet, (link, model, is_selected) => match link {
      :entry(_) => widgets.visibility_label(model.visibility(id))
      :setting(setting) => {
        is_deciding = explanation.responsible_settings(setup, id, model).has(setting)
        style = Style { underline: is_deciding, dim: not is_deciding }
        widgets.cell(widgets.value_text(setup, setting, model.values), is_selected, style)
      }
      :fix(_) => panic("a comparison has no fixes")
    })

    ui.text("* differs between models. Deciding values are underlined. ? is missing.", style: muted)
  })
}

pub fn show_differences(edit app: App, fleet: Fleet) {
  ui.panel("Entries whose visibility differs", padding: (1, 0), () => {
    if app.links.is_empty() {
      ui.label("Every entry has the same visibility on all the models.")
    }

    model_table(edit app, fleet, (link, model, _) => {
      :entry(id) = link else panic("only entries have a visibility")
      widgets.visibility_label(model.visibility(id))
    })
  })
}

// Shows a row for each link. If the models don't all fit, it shows the group with the chosen one.
// `cell` is told whether its row is selected.
fn model_table(edit app: App, fleet: Fleet, cell: fn(Link, Model, Bool)) {
  longest_name = fleet.models.map(model => unicode.display_width(model.name)).max()
    else panic("a fleet has a model")
  ui.with_size((room, _) => ui.column(height: :fill, () => {
    width = max(min(longest_name, room - name_width - 2), widgets.visibility_width)
    group_size = max((room - name_width) / (width + 2), 1)
    first = Int(app.model) / group_size * group_size
    models = fleet.models[first..].first_items(group_size)
    columns = [ui.TableColumn { title: "" }]
      + models.map(model => ui.TableColumn { title: model.name, width: :fixed(width) })
    app.select(ui.table_list("table", columns, app.links.size, app.selected, (row, column) => {
      if column == 0 {
        row_name(fleet, app.links[row], row == app.selected)
      } else {
        cell(app.links[row], models[column - 1], row == app.selected)
      }
    }))

    if models.size < fleet.models.size {
      ui.label(
        "Models {first + 1} to {first + models.size} of {fleet.models.size}. Tab reaches the others.",
        style: muted,
      )
    }
  }))
}

fn row_name(fleet: Fleet, link: Link, is_selected: Bool) {
  match link {
    :entry(id) => widgets.path_cell(fleet.setup, id, is_selected)
    :setting(id) => ui.row(gap: 1, () => {
      ui.label(if fleet.value_differs(id) { "*" } else { " " }, width: :fixed(1))
      widgets.cell(fleet.setup.settings[id].name, is_selected)
    })
    :fix(_) => panic("a comparison has no fixes")
  }
}
