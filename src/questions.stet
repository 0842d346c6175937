// The questions that are asked in front of a page, and what's done with their replies.
import extra/term_ui as ui
import ./app { App, Question, is_same_place }
import ./changes { Change }
import ./exporting
import ./fleet { Fleet, is_same_but_for_trials }
import ./saved_settings
import ./setup { SettingId }
import ./widgets { muted, strong }

data Wording { title: Str, subject: Str, placeholder: Str, keys: Str, advice: Str }

pub fn show(edit app: App, edit fleet: Fleet) {
  question = app.question else return
  match question.topic {
    :value(id) => ask_for_value(edit app, edit fleet, id)
    :file_name => ask_for_file(edit app, fleet)
  }
}

fn ask_for_value(edit app: App, edit fleet: Fleet, id: SettingId) {
  setting = fleet.setup.settings[id]
  reply = ask(edit app, Wording {
    title: "Try a value",
    subject: "{setting.name} on {widgets.marked_name(fleet.models[app.model])}",
    placeholder: "A value, or ? for missing",
    keys: "Enter tries it, and Esc cancels.",
    advice: "It has to be one of {setting.domain.describe()}, or ? for missing.",
  })

  if reply is some(typed) { try_value(edit app, edit fleet, id, typed) }
}

// Tries the value that was typed, or asks again if the setting doesn't allow it.
fn try_value(edit app: App, edit fleet: Fleet, setting: SettingId, typed: Str) {
  claim if (old app).is_current(old fleet) { app.is_current(fleet) }
  claim is_same_but_for_trials(old fleet, fleet, app.model)

  if typed.is_blank() { return }

  value = saved_settings.parse_value(typed, fleet.setup.settings[setting].domain)
  if value is none and typed.trim() != "?" {
    app.question = Question { topic: :value(setting), complaint: "`{typed.trim()}` isn't allowed." }
    return
  }

  app.question = none
  app.try_out(edit fleet, [Change { setting, value }])
}

fn ask_for_file(edit app: App, fleet: Fleet) {
  reply = ask(edit app, Wording {
    title: "Export to a file",
    subject: "The values of {widgets.marked_name(fleet.models[app.model])}",
    placeholder: "A file's name",
    keys: "Enter writes it, and Esc cancels.",
    advice: "It has to be a new file, in a folder that's already there.",
  })

  if reply is some(name) { export_to(edit app, fleet, name) }
}

// Writes the model's values to a new file, or asks again if that can't be done.
fn export_to(edit app: App, fleet: Fleet, name: Str) {
  // It announces a file only if the present model was saved under that name.
  claim if app.notice != old app.notice {
    any exporting.save(saved, setup, path) returned _ {
      identical(saved, fleet.models[app.model].value)
        and identical(setup, fleet.setup.value)
        and path == name
    }
  }

  claim is_same_place(old app, app)

  if name.is_empty() { return }

  model = fleet.models[app.model]
  exporting.save(model, fleet.setup, name) catch e {
    app.question = Question { topic: :file_name, complaint: "Can't write {e.unquoted()}." }
    return
  }

  (app.question, app.notice) = (none, "Exported {model.name} to {name}")
}

// Draws the open question. At Enter it returns what's been typed, and leaves the question open.
fn ask(edit app: App, wording: Wording) -> Text? {
  var question = try app.question
  var is_submitted = false, is_canceled = false
  ui.dialog("question", wording.title, width: :fill, height: :at_most(16), () => {
    ui.text(wording.subject, style: strong)
    is_submitted = ui.text_input("reply", edit question.typed, placeholder: wording.placeholder)
    is_canceled = ui.is_pressed(:escape, help: "cancel")
    ui.text(wording.keys, style: muted)
    if question.complaint is some(text) { ui.text(text, style: ui.theme().error) }
    ui.text(wording.advice)
  })

  app.question = if is_canceled { none } else { question }
  if is_submitted { question.typed } else { none }
}
