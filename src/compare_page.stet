// Tables with a column for each model: one entry and its settings, or all the entries that differ.
import extra/term_ui as ui
import extra/tui { Style }
import ./app { App }
import ./explanation
import ./fleet { Fleet, Model }
import ./pages { Link }
import ./setup { EntryId }
import ./widgets { muted }

// The first column keeps at least this much room.
const name_width = 24

// A table leaves this much between its columns.
const column_gap = 1

pub fn show_entry(edit app: App, fleet: Fleet, id: EntryId) {
  setup = fleet.setup
  widgets.page_panel("Compare {setup.path(id)}", () => {
    model_table(edit app, fleet, (link, model, is_selected) => match link {
      :entry(_) => widgets.visibility_label(model.visibility(id))
      :setting(setting) => {
        is_deciding = explanation.responsible_settings(setup, id, model).has(setting)
        style = Style { underline: is_deciding, dim: not is_deciding }
        widgets.cell(widgets.value_text(setup, setting, model.values), is_selected, style)
      }
      :fix(_) => panic("a comparison has no fixes")
    })

    ui.text("* differs between models. Deciding values are underlined. ? is missing.", style: muted)
  })
}

pub fn show_differences(edit app: App, fleet: Fleet) {
  ui.panel("Entries whose visibility differs", padding: (1, 0), () => {
    if app.links.is_empty() {
      ui.label("Every entry has the same visibility on all the models.")
    }

    model_table(edit app, fleet, (link, model, _) => {
      :entry(id) = link else panic("only entries have a visibility")
      widgets.visibility_label(model.visibility(id))
    })
  })
}

// Counts the columns of these widths that fit, from the first on. One always does.
fn count_fitting(widths: [Int], room: Int) -> Int {
  var used = 0
  for at, width in widths {
    used += width + column_gap
    if used > room { return max(at, 1) }
  }

  widths.size
}

// Returns the start and size of the longest run of columns that fits and includes the chosen one.
// If there are several, Tab moves a whole group at a time.
fn columns_to_show(widths: [Int], chosen: Int, room: Int) -> (Int, Int) {
  List
      .filled_by(chosen + 1, first => (Int(first), count_fitting(widths[first..], room)))
      .filter(((first, count)) => chosen < first + count)
      .min_by(((first, count)) => (-count, (first - chosen / count * count).abs()))
    else panic("the chosen column fits by itself")
}

// Shows a row for each link, and as many models as fit. `cell` is told whether its row is selected.
fn model_table(edit app: App, fleet: Fleet, cell: fn(Link, Model, Bool)) {
  ui.with_size((screen_width, _) => ui.column(height: :fill, () => {
    room = screen_width - name_width - 1  // for the scroll bar
    widths = fleet.models.map(model => {
      max(min(tui.display_width(model.name), room - column_gap), widgets.visibility_width)
    })

    (first, count) = columns_to_show(widths, Int(app.model), room)
    models = fleet.models[first..first + count]

    // The columns are all as wide as the widest model's, unless that would crowd one out.
    widest = widths.max() else panic("a fleet has a model")
    are_even = count * (widest + column_gap) <= room
    columns = [ui.TableColumn { title: "" }] + List.filled_by(count, at => ui.TableColumn {
      title: models[at].name,
      width: :fixed(if are_even { widest } else { widths[first + at] }),
    })

    // The marks have a line of their own, so that a trial never crowds a model out.
    if models.any(model => model.is_tried) {
      ui.row(gap: column_gap, padding: (1, 0), () => {
        ui.spacer()
        for at, model in models {
          mark = if model.is_tried { "(tried)" } else { "" }
          ui.label(mark, style: widgets.tried, width: columns[at + 1].width)
        }
      })
    }

    app.select(ui.table_list("table", columns, app.links.size, app.selected, (row, column) => {
      if column == 0 {
        row_name(fleet, app.links[row], row == app.selected)
      } else {
        cell(app.links[row], models[column - 1], row == app.selected)
      }
    }))

    if models.size < fleet.models.size {
      ui.label(
        "Models {first + 1} to {first + models.size} of {fleet.models.size}. Tab reaches the others.",
        style: muted,
      )
    }
  }))
}

fn row_name(fleet: Fleet, link: Link, is_selected: Bool) {
  match link {
    :entry(id) => widgets.path_cell(fleet.setup, id, is_selected)
    :setting(id) => ui.row(gap: 1, () => {
      ui.label(if fleet.value_differs(id) { "*" } else { " " }, width: :fixed(1))
      widgets.cell(fleet.setup.settings[id].name, is_selected)
    })
    :fix(_) => panic("a comparison has no fixes")
  }
}
