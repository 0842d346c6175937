// Why an entry is hidden, grayed out or shown, with the deciding parts of its conditions marked.
import extra/term_ui as ui
import extra/tui { Run, Style }
import ./app { App }
import ./condition { Truth, Values }
import ./explanation
import ./fleet { Fleet, Model }
import ./pages { Link }
import ./setup { EntryId, Rule, Setup }
import ./visibility { Cause }
import ./widgets { muted, strong }

pub fn show(edit app: App, fleet: Fleet, id: EntryId) {
  setup = fleet.setup
  model = fleet.models[app.model]
  ui.with_size((_, room) => ui.column(height: :fill, () => {
    // The name makes the scrolling start afresh for another entry, model or trial.
    name = "{Int(id)} on {Int(app.model)} after {model.trials.size}"
    ui.component(name, () => ui.with_size((_, rows) => {
      details(setup, id, model, app.links.count(link => link is :fix(_)))
      if app.question is none { widgets.scroll_keys("details", rows) }
    }))

    if app.links.is_empty() { return }
    ui.panel("Causes and fixes", height: :at_most(room / 2), padding: (1, 0), () => {
      app.select(ui.list("links", app.links.size, app.selected, height: :fit, row => {
        link_row(setup, id, model, app.links[row])
      }))
    })
  }))
}

fn link_row(setup: Setup, id: EntryId, model: Model, link: Link) {
  (kind, text): (Str, Text) = match link {
    :setting(setting) => {
      assignment = widgets.assignments(setup, [setting], model.values)
      ("Setting", "{assignment} ({explanation.whereabouts(setup, setting, model)})")
    }
    :entry(menu) => ("Menu", setup.path(menu))
    :fix(fix) => ("Fix", explanation.fix_text(setup, id, model, fix))
  }

  widgets.kind_row(kind, () => ui.text(text, width: :fill))
}

// Scrolls through the heading, the entry's rules and its menus', and the help text. The rules that
// are responsible come first.
fn details(setup: Setup, id: EntryId, model: Model, fix_count: Size) {
  proved require model.is_for(setup)

  causing_lines = Set.of(visibility.causes(setup, id, model.values).map(cause => cause.rule.line))
  rules =
    visibility.rules_on_trail(setup, id).sorted_by(cause => not causing_lines.has(cause.rule.line))
  ui.scroll_list("details", rules.size + 2, takes_focus: false, row => {
    ui.column(padding: (1, 0), () => {
      if row == 0 {
        heading(setup, id, model, fix_count)
        if not rules.is_empty() { section_title("Conditions (PgUp and PgDn scroll)") }
      } else if rules.get(row - 1) is some(cause) {
        rule_rows(setup, id, model, cause, causing_lines.has(cause.rule.line))
      } else if not setup.entries[id].help.is_empty() {
        section_title("Help")
        ui.text(setup.entries[id].help, style: muted)
      }
    })
  })
}

fn heading(setup: Setup, id: EntryId, model: Model, fix_count: Size) {
  proved require model.is_for(setup)

  state = model.visibility(id)
  ui.text(setup.path(id), style: strong)
  ui.text(explanation.summary(setup, id, model), style: widgets.style_of(state))
  if state != :shown { ui.text(explanation.fix_count_text(state, fix_count)) }
}

fn section_title(title: Str) {
  ui.row(gap: 1, () => {
    ui.label(title, style: strong)
    ui.column(width: :fill, () => ui.separator())
  })
}

fn rule_rows(setup: Setup, id: EntryId, model: Model, cause: Cause, is_responsible: Bool) {
  Cause { owner, rule } = cause
  deciding_style = if is_responsible {
    Style { ..widgets.style_of(model.visibility(id)), reverse: true }
  } else {
    Style { underline: true }
  }

  whose = if owner == id { "Its own" } else { "Of the menu \"{setup.entries[owner].title}\"" }
  ui.styled_text([
    Run { text: "{whose}, line {rule.line}: " },
    Run { text: truth_word(rule.condition.truth(model.values)), style: strong },
  ])
  ui.column(padding: (2, 0), () => {
    ui.styled_text(marked_rule(rule, model.values, deciding_style))
    read = rule.condition.settings()
    if not read.is_empty() {
      ui.text("with {widgets.assignments(setup, read, model.values)}", style: muted)
    }
  })
}

table truth_word(truth: Truth) -> Str {
  :yes     => "true"
  :no      => "false"
  :unknown => "unknown"
}

spec fn spelled(runs: [Run]) -> [u8] { runs.flat_map(run => run.text.bytes) }

// Returns a rule as it's written, with its deciding parts in this style.
fn marked_rule(rule: Rule, values: Values, style: Style) -> List<Run> {
  claim spelled(result) == "{rule.effect.name} if {rule.text}"

  // After the keyword, plain text and deciding parts take turns, each part in its own place.
  spec deciding = rule.condition.deciding(values)
  claim result.size == 2 * deciding.size + 2
  claim every at, run in result {
    run.style == if at > 0 and at % 2 == 0 { style } else { Style {} }
  }

  claim every k, part in deciding {
    result[2 * k + 2].text == rule.text.bytes[part.start..part.end]
      and spelled(result[..2 * k + 2]) == "{rule.effect.name} if " + rule.text.bytes[..part.start]
  }

  var runs: List<Run> = [Run { text: "{rule.effect.name} if " }], done = 0
  parts = rule.condition.deciding(values)
  for at, part in parts {
    invariant spelled(runs) == "{rule.effect.name} if " + rule.text.bytes[..done]
    invariant runs.size == 2 * at + 1

    invariant every k, marked in parts[..at] {
      marked.start <= marked.end <= rule.text.size
        and runs[2 * k + 2].text == rule.text.bytes[marked.start..marked.end]
        and spelled(runs[..2 * k + 2]) == "{rule.effect.name} if " + rule.text.bytes[..marked.start]
    }

    runs.push(Run { text: rule.text[done..part.start] })
    runs.push(Run { text: rule.text[part.start..part.end], style })
    done = part.end
  }

  runs.push(Run { text: rule.text[done..] })
  runs
}
