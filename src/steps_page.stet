// The steps that would reveal or enable an entry, and the other entries that they'd change. If
// none are sure to work, it lists the missing values that may be why.
import extra/term_ui as ui
import ./app { App }
import ./changes
import ./explanation
import ./fleet { Fleet, Model }
import ./pages
import ./setup { EntryId, Setup }
import ./steps { Answer, Plan, SideEffect }
import ./widgets { muted }

pub fn show(edit app: App, fleet: Fleet, id: EntryId) {
  model = fleet.models[app.model]
  answer = app.steps else panic("this page has its steps")
  widgets.page_panel("Steps for {fleet.setup.path(id)}", () => {
    ui.text(summary(id, model, answer))
    if answer is :plan(plan) {
      if plan.outcome != :shown {
        ui.text("Warning: it {plan.outcome.predicate} then.", style: widgets.style_of(plan.outcome))
      }

      ui.text(side_effects_text(plan), style: muted)
      ui.separator()
      app.select(ui.list("steps", app.links.size, app.selected, row => {
        match pages.plan_row(fleet.setup, plan, row) {
          :step(at, option) => step_row(fleet.setup, model, plan, at, option)
          :side_effect(effect) => side_effect_row(fleet.setup, effect, row == app.selected)
        }
      }))
    } else if answer is :unsure(missing) {
      ui.separator()
      app.select(ui.list("missing", missing.size, app.selected, row => {
        setting = fleet.setup.settings[missing[row]]
        widgets.kind_row("Missing", () => {
          widgets.cell("{setting.title} ({setting.name})", row == app.selected)
        })
      }))
    } else {
      ui.spacer()
    }
  })
}

fn summary(id: EntryId, model: Model, answer: Answer) -> Text {
  goal = "{explanation.goal(model.visibility(id))} it on {model.name}"
  match answer {
    :plan(plan) => "{plan.steps.size.with_noun("step", "steps")} would {goal}."
    :already_shown => "It's already shown on {model.name}."
    :impossible =>
      "No steps would work: nothing that a tester can do in the menus is sure to {goal}."
    :unsure(_) => "No steps are sure to work on {model.name}. Missing values may be why."
    :gave_up => "The search was too large, and gave up. There may still be steps that {goal}."
  }
}

fn side_effects_text(plan: Plan) -> Text {
  if plan.side_effects.is_empty() { return "No other entry would end up different." }
  "{plan.side_effects.size.with_noun("other entry", "other entries")} would end up different."
}

fn step_row(setup: Setup, model: Model, plan: Plan, at: Size, option: EntryId) {
  step = plan.steps[at]
  setting = setup.settings[step.setting]
  old_value = changes.value_in(model.values, plan.steps[..at], step.setting)
  (from, to) = (widgets.text_of(setting, old_value), widgets.text_of(setting, step.value))
  widgets.kind_row("{at + 1}.", () => {
    ui.text("{setup.path(option)} from {from} to {to}", width: :fill)
  })
}

fn side_effect_row(setup: Setup, effect: SideEffect, is_selected: Bool) {
  widgets.kind_row("Also", () => {
    widgets.path_cell(setup, effect.entry, is_selected)
    widgets.visibility_change(effect.before, effect.after)
  })
}
