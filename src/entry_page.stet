// Why an entry is hidden, grayed out or shown, with the deciding parts of its conditions marked.
import extra/term_ui as ui
import extra/tui { Run, Style }
import ./app { App, Link }
import ./condition { Truth, Values }
import ./explanation
import ./fleet { Fleet, Model }
import ./setup { EntryId, Rule, Setup }
import ./visibility { Cause }
import ./widgets { muted, strong }

pub fn show(edit app: App, fleet: Fleet, id: EntryId) {
  setup = fleet.setup
  model = fleet.models[app.model]
  ui.column(height: :at_most(8), padding: (1, 0), () => {
    ui.label(setup.path(id), style: strong)
    ui.text(explanation.summary(setup, id, model), style: widgets.style_of(model.visibility(id)))
    if model.visibility(id) != :shown {
      ui.text(
        explanation.fix_count_text(model.visibility(id), app.links.count(link => link is :fix(_)))
      )
    }

    if not setup.entries[id].help.is_empty() { ui.text(setup.entries[id].help, style: muted) }
  })

  ui.with_size((_, room) => ui.column(height: :fill, () => {
    ui.panel("Conditions (PgUp and PgDn scroll)", padding: (1, 0), () => ui.with_size((_, rows) => {
      // The name makes the scrolling start afresh for another entry or model.
      ui.component("{Int(id)} on {Int(app.model)}", () => {
        conditions(setup, id, model)
        scroll_keys(rows)
      })
    }))

    if app.links.is_empty() { return }
    ui.panel("Causes and fixes", height: :at_most(room / 2), padding: (1, 0), () => {
      app.select(ui.list("links", app.links.size, app.selected, height: :fit, row => {
        link_row(setup, id, model, app.links[row])
      }))
    })
  }))
}

// Takes Page Up and Page Down from the list that has the focus, to scroll a panel of this height.
fn scroll_keys(rows: Size) {
  step = max(rows - 1, 1)
  ui.intercept_keys(event => {
    match event {
      :key(:page_up, _) => ui.scroll_by("conditions", -step)
      :key(:page_down, _) => ui.scroll_by("conditions", step)
      else => return false
    }

    true
  })
}

fn link_row(setup: Setup, id: EntryId, model: Model, link: Link) {
  (kind, text): (Str, Text) = match link {
    :setting(setting) => {
      assignment = widgets.assignments(setup, [setting], model.values)
      ("Setting", "{assignment} ({explanation.whereabouts(setup, setting, model)})")
    }
    :entry(menu) => ("Menu", setup.path(menu))
    :fix(fix) => ("Fix", explanation.fix_text(setup, id, model, fix))
  }

  ui.row(gap: 1, () => {
    ui.label(kind, style: strong, width: :fixed(7))
    ui.text(text, width: :fill)
  })
}

// Lists the entry's rules and its menus'. Those that are responsible come first.
fn conditions(setup: Setup, id: EntryId, model: Model) {
  causing_lines = Set.of(visibility.causes(setup, id, model.values).map(cause => cause.rule.line))
  rules =
    visibility.rules_on_trail(setup, id).sorted_by(cause => not causing_lines.has(cause.rule.line))
  if rules.is_empty() { ui.label("None.", style: muted) }

  ui.scroll_list("conditions", rules.size, takes_focus: false, row => {
    Cause { owner, rule } = rules[row]
    deciding_style = if causing_lines.has(rule.line) {
      Style { ..widgets.style_of(model.visibility(id)), reverse: true }
    } else {
      Style { underline: true }
    }

    whose = if owner == id { "Its own" } else { "Of the menu \"{setup.entries[owner].title}\"" }
    ui.styled_text([
      Run { text: "{whose}, line {rule.line}: " },
      Run { text: truth_word(rule.condition.truth(model.values)), style: strong },
    ])
    ui.column(padding: (2, 0), () => {
      ui.styled_text(marked_rule(rule, model.values, deciding_style))
      read = rule.condition.settings()
      if not read.is_empty() {
        ui.text("with {widgets.assignments(setup, read, model.values)}", style: muted)
      }
    })
  })
}

table truth_word(truth: Truth) -> Str {
  :yes     => "true"
  :no      => "false"
  :unknown => "unknown"
}

spec fn spelled(runs: [Run]) -> [u8] { runs.flat_map(run => run.text.bytes) }

// Returns a rule as it's written, with its deciding parts in this style.
fn marked_rule(rule: Rule, values: Values, style: Style) -> List<Run> {
  claim spelled(result) == "{rule.effect.name} if {rule.text}"

  // After the keyword, plain text and deciding parts take turns, each part in its own place.
  spec deciding = rule.condition.deciding(values)
  claim result.size == 2 * deciding.size + 2
  claim every at, run in result {
    run.style == if at > 0 and at % 2 == 0 { style } else { Style {} }
  }

  claim every k, part in deciding {
    result[2 * k + 2].text == rule.text.bytes[part.start..part.end]
      and spelled(result[..2 * k + 2]) == "{rule.effect.name} if " + rule.text.bytes[..part.start]
  }

  var runs: List<Run> = [Run { text: "{rule.effect.name} if " }], done = 0
  parts = rule.condition.deciding(values)
  for at, part in parts {
    invariant spelled(runs) == "{rule.effect.name} if " + rule.text.bytes[..done]
    invariant runs.size == 2 * at + 1

    invariant every k, marked in parts[..at] {
      marked.start <= marked.end <= rule.text.size
        and runs[2 * k + 2].text == rule.text.bytes[marked.start..marked.end]
        and spelled(runs[..2 * k + 2]) == "{rule.effect.name} if " + rule.text.bytes[..marked.start]
    }

    runs.push(Run { text: rule.text[done..part.start] })
    runs.push(Run { text: rule.text[part.start..part.end], style })
    done = part.end
  }

  runs.push(Run { text: rule.text[done..] })
  runs
}
