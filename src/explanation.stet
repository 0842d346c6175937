// Puts the reasons for an entry's visibility into words.
import ./fixes { Fix }
import ./fleet { Model }
import ./setup { EntryId, SettingId, Setup }
import ./visibility { Visibility }

// Returns a sentence that names each menu that's responsible.
pub fn summary(setup: Setup, id: EntryId, model: Model) -> Text {
  state = model.visibility(id)
  owners = causing_entries(setup, id, model)
  verdict = "It {state.predicate} on {model.name}"
  if state == :shown {
    return verdict
      + if owners.is_empty() { ", and has no conditions." } else { ", since no condition holds." }
  }

  own_truth = if state is :hidden | :grayed { "holds" } else { "is unknown" }
  reasons = owners.map(owner => {
    if owner == id { return "its own condition {own_truth}" }
    "it's inside the menu \"{setup.entries[owner].title}\", which {state.predicate}"
  })

  "{verdict}, because {reasons.join(", and ")}."
}

// Returns the settings in the parts that decide an entry's visibility. Of an unknown comparison's
// two settings, only one that's missing is responsible.
pub fn responsible_settings(setup: Setup, id: EntryId, model: Model) -> List<SettingId> {
  var found = Set<SettingId>()
  for cause in visibility.causes(setup, id, model.values) {
    for comparison in cause.rule.condition.deciding(model.values) {
      is_unknown = comparison.truth(model.values) == :unknown
      found.extend(
        comparison.settings().filter(setting => not (is_unknown and model.values.has(setting)))
      )
    }
  }

  found.keys()
}

// Returns the menus around an entry that are responsible for hiding it or graying it out.
pub fn responsible_menus(setup: Setup, id: EntryId, model: Model) -> List<EntryId> {
  if model.visibility(id) == :shown { return [] }
  causing_entries(setup, id, model).filter(owner => owner != id)
}

fn causing_entries(setup: Setup, id: EntryId, model: Model) -> List<EntryId> {
  Set.of(visibility.causes(setup, id, model.values).map(cause => cause.owner)).keys()
}

// Says where a setting is changed, and whether that can be done on this model.
pub fn whereabouts(setup: Setup, id: SettingId, model: Model) -> Text {
  match setup.settings[id].source {
    :fact => "a fact of the hardware"
    :variable => "in no menu"
    :option(entry) if model.visibility(entry) == :shown => "in {setup.path(entry)}"
    :option(entry) => "its option {model.visibility(entry).predicate}"
  }
}

// Says what a fix does for an entry, and warns if it can't be made from this model's menus.
pub fn fix_text(setup: Setup, id: EntryId, model: Model, fix: Fix) -> Text {
  setting = setup.settings[fix.setting]
  var text = "Set {setting.name} to {setting.domain.value_text(fix.value)} to {goal(model.visibility(id))} it"
  if fix.outcome != :shown { text.add(", though it {fix.outcome.predicate}") }
  if not (setting.source is :option(own) and model.visibility(own) == :shown) {
    text.add(" ({setting.name}: {whereabouts(setup, fix.setting, model)})")
  }

  text + "."
}

pub fn fix_count_text(state: Visibility, count: Size) -> Text {
  if count == 0 {
    return "No single setting change is sure to {goal(state)} it."
  }

  "{count.with_noun("single setting change", "single setting changes")} would {goal(state)} it."
}

fn goal(state: Visibility) -> Str {
  if state is :hidden | :maybe_hidden { "reveal" } else { "enable" }
}
