// The questions that are asked in front of a page.
import extra/term_ui as ui
import ./app { App }
import ./fleet { Fleet }
import ./setup { SettingId }
import ./widgets { muted, strong }

data Wording { title: Str, subject: Str, placeholder: Str, keys: Str, advice: Str }

pub fn show(edit app: App, edit fleet: Fleet) {
  question = app.question else return
  match question.topic {
    :value(id) => ask_for_value(edit app, edit fleet, id)
    :file_name => ask_for_file(edit app, fleet)
  }
}

fn ask_for_value(edit app: App, edit fleet: Fleet, id: SettingId) {
  setting = fleet.setup.settings[id]
  answer = ask(edit app, Wording {
    title: "Try a value",
    subject: "{setting.name} on {widgets.marked_name(fleet.models[app.model])}",
    placeholder: "A value, or ? for missing",
    keys: "Enter tries it, and Esc cancels.",
    advice: "It has to be one of {setting.domain.describe()}, or ? for missing.",
  })

  if answer is some(typed) { app.answer(edit fleet, id, typed) }
}

fn ask_for_file(edit app: App, fleet: Fleet) {
  answer = ask(edit app, Wording {
    title: "Export to a file",
    subject: "The values of {widgets.marked_name(fleet.models[app.model])}",
    placeholder: "A file's name",
    keys: "Enter writes it, and Esc cancels.",
    advice: "It has to be a new file, in a folder that's already there.",
  })

  if answer is some(name) { app.export(fleet, name) }
}

// Draws the open question. At Enter it returns what's been typed, and leaves the question open.
fn ask(edit app: App, wording: Wording) -> Text? {
  var question = try app.question
  var is_submitted = false, is_canceled = false
  ui.dialog("question", wording.title, width: :fill, height: :at_most(16), () => {
    ui.text(wording.subject, style: strong)
    is_submitted = ui.text_input("answer", edit question.typed, placeholder: wording.placeholder)
    is_canceled = ui.is_pressed(:escape, help: "cancel")
    ui.text(wording.keys, style: muted)
    if question.complaint is some(text) { ui.text(text, style: ui.theme().error) }
    ui.text(wording.advice)
  })

  app.question = if is_canceled { none } else { question }
  if is_submitted { question.typed } else { none }
}
