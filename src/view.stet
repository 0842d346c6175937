// The frame around every page: the models at the top, and the keys at the bottom.
import extra/term_ui as ui
import extra/tui { Key, Run, Style }
import ./app { App, Question }
import ./compare_page
import ./entry_page
import ./fleet { Fleet, ModelId }
import ./menu_page
import ./questions
import ./search_page
import ./setting_page
import ./steps_page
import ./trials_page
import ./widgets { muted }

const chosen_model = Style { color: :cyan, bold: true }

// The mouse is left to the terminal, so that a condition can be selected and copied.
pub fn options() -> ui.Options { ui.Options { uses_mouse: false, uses_alt: true } }

// This runs again after every key, so change the state only inside a handler.
pub fn show(edit app: App, edit fleet: Fleet) {
  ui.intercept_keys(event => {
    // Some handlers ignore what's held with a key, so an Alt key goes on only if it edits text.
    if event is :key(key, held) and held.has_alt {
      return not (app.is_typing() and edits_words(key))
    }

    app.notice = none

    // Tab would otherwise move the focus, which always belongs on a page's list or input.
    :key(:tab, mods) = event else return false
    if app.question is none {
      app.switch_model(fleet, if mods.has_shift { -1 } else { 1 })
    }

    true
  })

  model_bar(app, fleet)
  if not app.links.is_empty() and ui.is_pressed(:enter, help: "open") { app.open_selected(fleet) }
  if app.can_go_back() and ui.is_pressed(:escape, help: "back") { app.go_back(fleet) }
  match app.page {
    :menu(menu) => menu_page.show(edit app, fleet, menu)
    :entry(id) => entry_page.show(edit app, fleet, id)
    :setting(id) => setting_page.show(edit app, fleet, id)
    :search(query) => search_page.show(edit app, fleet, query)
    :comparison(id) => compare_page.show_entry(edit app, fleet, id)
    :differences => compare_page.show_differences(edit app, fleet)
    :steps(id) => steps_page.show(edit app, fleet, id)
    :trials => trials_page.show(edit app, fleet)
  }

  if app.notice is some(text) { ui.text(text, style: widgets.strong) }

  // In a search, letters are typed into the query.
  if app.page is not :search(_) {
    step_and_trial_keys(edit app, edit fleet)
    letter_keys(edit app, fleet)
  }

  ui.key_help()
  questions.show(edit app, edit fleet)
}

fn edits_words(key: Key) -> Bool { key is :backspace | :left | :right | :char('b' | 'd' | 'f') }

// These have a line of hints to themselves, since the other is full at 80 columns.
fn step_and_trial_keys(edit app: App, edit fleet: Fleet) {
  var hints = List<Run>()
  if app.page is not :steps(_)
      and app.subject(fleet) is some(id)
      and is_pressed('s', "steps", edit hints) {
    app.visit(fleet, :steps(id))
  }

  if app.page is :setting(setting) {
    if is_pressed('t', "try a value", edit hints) {
      app.question = Question { topic: :value(setting) }
    }
  } else if app.subject(fleet) is some(id) and fleet.setup.entries[id].kind is :option(setting) {
    // Nothing else leads to the page of a setting that no condition reads.
    if is_pressed('v', "value", edit hints) { app.visit(fleet, :setting(setting)) }
  }

  if app.proposal() is some(trial) and is_pressed('t', "try", edit hints) {
    app.try_out(edit fleet, trial)
  }

  if not fleet.models[app.model].trials.is_empty() and is_pressed('u', "undo", edit hints) {
    app.undo_trial(edit fleet)
  }

  if app.page is not :trials and is_pressed('w', "what changed", edit hints) {
    app.visit(fleet, :trials)
  }

  if is_pressed('x', "export", edit hints) { app.question = Question { topic: :file_name } }

  // The line is only blanked under a question, since a page that grew would lose its scrolling.
  if app.question is none { ui.styled_text(hints) } else { ui.label("") }
}

fn is_pressed(letter: Char, help: Str, edit hints: List<Run>) -> Bool {
  hints.append([Run { text: "{letter} " }, Run { text: "{help}  ", style: muted }])
  ui.is_pressed(:char(letter))
}

fn letter_keys(edit app: App, fleet: Fleet) {
  if ui.is_pressed(:char('/'), help: "search") { app.visit(fleet, :search("")) }

  if app.subject(fleet) is some(id) {
    if app.page is not :menu(_) and ui.is_pressed(:char('m'), help: "menu") {
      app.locate(fleet, id)
    }

    if app.page is not :comparison(_) and ui.is_pressed(:char('c'), help: "compare") {
      app.visit(fleet, :comparison(id))
    }
  }

  if app.page is not :differences and ui.is_pressed(:char('d'), help: "diff") {
    app.visit(fleet, :differences)
  }

  if ui.is_pressed(:right) { app.switch_model(fleet, 1) }
  if ui.is_pressed(:left) { app.switch_model(fleet, -1) }
  if ui.is_pressed(:char('q'), help: "quit") { ui.quit() }
}

// Names all the models if there's room. Otherwise it names the chosen one in full, and below it any
// others that are tried.
fn model_bar(app: App, fleet: Fleet) {
  names = fleet.models.map(model => widgets.marked_name(model))
  ui.row(gap: 1, () => {
    ui.label("Model:")
    ui.with_size(height: :fit, (columns, _) => {
      if names.sum(name => tui.display_width(name) + 2) > columns {
        name = Run { text: "[{names[Int(app.model)]}]", style: chosen_model }
        ui.styled_text([name, Run { text: " {Int(app.model) + 1} of {names.size}" }])
        other_tried_models(app, fleet)
        return
      }

      ui.row(
        () => for at, name in names {
          if at == Int(app.model) {
            ui.label("[{name}]", style: chosen_model)
          } else {
            ui.label(" {name} ")
          }
        }
      )
    })

    if fleet.models.size > 1 { ui.label("Tab switches", style: muted) }
  })
}

fn other_tried_models(app: App, fleet: Fleet) {
  var names = List<Text>()
  for id: ModelId, model in fleet.models {
    if model.is_tried and id != app.model { names.push(model.name) }
  }

  if names.is_empty() { return }
  ui.label(
    "{names.size.with_noun("other", "others")} tried: {names.join(", ")}",
    style: widgets.tried,
  )
}
