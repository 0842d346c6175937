// The keys that the pages share. One that belongs to a single page is in that page's module.
import extra/term_ui as ui
import extra/tui { Event, Run }
import ./app { App, Question }
import ./fleet { Fleet, Trial }
import ./setup { SettingId }
import ./widgets { muted }

// Sees each key before any widget does. The handler returns true if it has used the key up. Keep it
// to one handler, since each costs another pass of the view at every key.
pub fn intercept(edit app: App, fleet: Fleet) {
  ui.intercept_keys(event => {
    clear_notice(edit app, event)
    is_idle_alt_key(app, event) or handle_tab(edit app, fleet, event)
  })
}

fn clear_notice(edit app: App, event: Event) {
  if not has_alt(event) { app.notice = none }
}

fn has_alt(event: Event) -> Bool { event is :key(_, held) and held.has_alt }

// Some handlers ignore what's held with a key, so an Alt key goes on only if it edits text.
fn is_idle_alt_key(app: App, event: Event) -> Bool {
  edits_words = event is :key(:backspace | :left | :right | :char('b' | 'd' | 'f'), _)
  has_alt(event) and not (app.is_typing() and edits_words)
}

// Tab would otherwise move the focus, which always belongs on a page's list or input.
fn handle_tab(edit app: App, fleet: Fleet, event: Event) -> Bool {
  :key(:tab, held) = event else return false
  if app.question is none {
    app.switch_model(fleet, if held.has_shift { -1 } else { 1 })
  }

  true
}

pub fn open_and_back(edit app: App, fleet: Fleet) {
  if not app.links.is_empty() and ui.is_pressed(:enter, help: "open") { app.open_selected(fleet) }
  if app.can_go_back() and ui.is_pressed(:escape, help: "back") { app.go_back(fleet) }
}

// Handles the keys that a search leaves to its query. Their hints come in the order of these calls.
pub fn commands(edit app: App, edit fleet: Fleet) {
  var hints = HintLine {}
  steps_key(edit app, fleet, edit hints)
  value_key(edit app, fleet, edit hints)
  trial_keys(edit app, edit fleet, edit hints)
  if hints.offer('x', "export") { app.question = Question { topic: :file_name } }

  // The line is only blanked under a question, since a page that grew would lose its scrolling.
  if app.question is none { ui.styled_text(hints.runs) } else { ui.label("") }

  jump_keys(edit app, fleet)
  if ui.is_pressed(:right) { app.switch_model(fleet, 1) }
  if ui.is_pressed(:left) { app.switch_model(fleet, -1) }
  if ui.is_pressed(:char('q'), help: "quit") { ui.quit() }
}

// A second line of hints, since the one that `ui.key_help` draws is full at 80 columns.
type HintLine { runs: List<Run> = [] }

// Adds a hint for a letter, and returns whether the user pressed it.
fn HintLine.offer(edit self, letter: Char, help: Str) -> Bool {
  @runs.append([Run { text: "{letter} " }, Run { text: "{help}  ", style: muted }])
  ui.is_pressed(:char(letter))
}

fn steps_key(edit app: App, fleet: Fleet, edit hints: HintLine) {
  id = app.subject(fleet) else return
  if app.page is not :steps(_) and hints.offer('s', "steps") { app.visit(fleet, :steps(id)) }
}

// Nothing else leads to the page of a setting that no condition reads.
fn value_key(edit app: App, fleet: Fleet, edit hints: HintLine) {
  id = app.subject(fleet) else return
  :option(setting) = fleet.setup.entries[id].kind else return
  if app.page is not :setting(_) and hints.offer('v', "value") {
    app.visit(fleet, :setting(setting))
  }
}

fn trial_keys(edit app: App, edit fleet: Fleet, edit hints: HintLine) {
  try_key(edit app, edit fleet, edit hints)
  if not fleet.models[app.model].trials.is_empty() and hints.offer('u', "undo") {
    app.undo_trial(edit fleet)
  }

  if app.page is not :trials and hints.offer('w', "what changed") { app.visit(fleet, :trials) }
}

// On a setting's page `t` asks for a value, and elsewhere it tries the fix or the steps.
type TryAction = ask(SettingId) | make(Trial)

fn try_key(edit app: App, edit fleet: Fleet, edit hints: HintLine) {
  (action, help): (TryAction, Str) = match app.page {
    :setting(id) => (:ask(id), "try a value")
    else => (:make(app.proposal() else return), "try")
  }

  if not hints.offer('t', help) { return }
  match action {
    :ask(id) => app.question = Question { topic: :value(id) }
    :make(trial) => app.try_out(edit fleet, trial)
  }
}

// These go to the search, the entry's menu, its comparison and the list of differences.
fn jump_keys(edit app: App, fleet: Fleet) {
  if ui.is_pressed(:char('/'), help: "search") { app.visit(fleet, :search("")) }

  if app.subject(fleet) is some(id) {
    if app.page is not :menu(_) and ui.is_pressed(:char('m'), help: "menu") {
      app.locate(fleet, id)
    }

    if app.page is not :comparison(_) and ui.is_pressed(:char('c'), help: "compare") {
      app.visit(fleet, :comparison(id))
    }
  }

  if app.page is not :differences and ui.is_pressed(:char('d'), help: "diff") {
    app.visit(fleet, :differences)
  }
}
