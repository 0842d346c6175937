// The frame around every page: the models at the top, and the keys at the bottom.
import extra/term_ui as ui
import extra/tui { Run, Style }
import ./app { App }
import ./compare_page
import ./entry_page
import ./fleet { Fleet, ModelId }
import ./keys
import ./menu_page
import ./questions
import ./search_page
import ./setting_page
import ./steps_page
import ./trials_page
import ./widgets { muted }

const chosen_model = Style { color: :cyan, bold: true }

// The mouse is left to the terminal, so that a condition can be selected and copied.
pub fn options() -> ui.Options { ui.Options { uses_mouse: false, uses_alt: true } }

// This runs again after every key, so change the state only inside a handler.
pub fn show(edit app: App, edit fleet: Fleet) {
  keys.intercept(edit app, fleet)
  model_bar(app, fleet)
  keys.open_and_back(edit app, fleet)
  match app.page {
    :menu(menu) => menu_page.show(edit app, fleet, menu)
    :entry(id) => entry_page.show(edit app, fleet, id)
    :setting(id) => setting_page.show(edit app, fleet, id)
    :search(query) => search_page.show(edit app, fleet, query)
    :comparison(id) => compare_page.show_entry(edit app, fleet, id)
    :differences => compare_page.show_differences(edit app, fleet)
    :steps(id) => steps_page.show(edit app, fleet, id)
    :trials => trials_page.show(edit app, fleet)
  }

  if app.notice is some(text) { ui.text(text, style: widgets.strong) }

  // In a search, letters are typed into the query.
  if app.page is not :search(_) { keys.commands(edit app, edit fleet) }

  ui.key_help()
  questions.show(edit app, edit fleet)
}

// Names all the models if there's room. Otherwise it names the chosen one in full, and below it any
// others that are tried.
fn model_bar(app: App, fleet: Fleet) {
  names = fleet.models.map(model => widgets.marked_name(model))
  ui.row(gap: 1, () => {
    ui.label("Model:")
    ui.with_size(height: :fit, (columns, _) => {
      if names.sum(name => tui.display_width(name) + 2) > columns {
        name = Run { text: "[{names[Int(app.model)]}]", style: chosen_model }
        ui.styled_text([name, Run { text: " {Int(app.model) + 1} of {names.size}" }])
        other_tried_models(app, fleet)
        return
      }

      ui.row(
        () => for at, name in names {
          if at == Int(app.model) {
            ui.label("[{name}]", style: chosen_model)
          } else {
            ui.label(" {name} ")
          }
        }
      )
    })

    if fleet.models.size > 1 { ui.label("Tab switches", style: muted) }
  })
}

fn other_tried_models(app: App, fleet: Fleet) {
  var names = List<Text>()
  for id: ModelId, model in fleet.models {
    if model.is_tried and id != app.model { names.push(model.name) }
  }

  if names.is_empty() { return }
  ui.label(
    "{names.size.with_noun("other", "others")} tried: {names.join(", ")}",
    style: widgets.tried,
  )
}
