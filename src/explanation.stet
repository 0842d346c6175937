// Puts the reasons for an entry's visibility into words.
part proofs/explanation

import ./condition { Comparison, Values, come_out_alike, has_a_say, meaning }
import ./fixes { Fix }
import ./fleet { Model }
import ./setup { EntryId, SettingId, Setup }
import ./visibility { Cause, Visibility, is_hidden, is_to_blame, verdict }

// The setting is in a deciding part of a rule that's to blame, and it's missing if that part is
// unknown.
pub spec fn is_responsible_setting(
  setup: Setup,
  id: EntryId,
  values: Values,
  setting: SettingId,
) -> Bool {
  any comparison: Comparison {
    is_deciding_part(setup, id, values, comparison) and turns_on(comparison, values, setting)
  }
}

spec fn is_deciding_part(
  setup: Setup,
  id: EntryId,
  values: Values,
  comparison: Comparison,
) -> Bool {
  any cause: Cause {
    is_to_blame(setup, id, values, cause) and has_a_say(cause.rule.condition, values, comparison)
  }
}

spec fn turns_on(comparison: Comparison, values: Values, setting: SettingId) -> Bool {
  (comparison.left == :setting(setting) or comparison.right == :setting(setting))
    and (comparison.truth(values) != :unknown or not values.has(setting))
}

// A rule of this menu hides the entry or grays it out, or may.
pub spec fn is_responsible_menu(setup: Setup, id: EntryId, values: Values, menu: EntryId) -> Bool {
  menu != id and verdict(setup, id, values) != :shown and any cause: Cause {
    is_to_blame(setup, id, values, cause) and cause.owner == menu
  }
}

spec fn menu_phrase(setup: Setup, menu: EntryId) -> [u8] {
  entry = setup.entries.get(Int(menu)) else return []
  "inside the menu \"{entry.title}\""
}

// Returns a sentence that names each menu that's responsible.
pub fn summary(setup: Setup, id: EntryId, model: Model) -> Text {
  proved require model.is_for(setup)
  claim result.starts_with("It {verdict(setup, id, model.values).predicate} on {model.name}")
  claim every menu: EntryId {
    if is_responsible_menu(setup, id, model.values, menu) {
      result.contains(menu_phrase(setup, menu))
    }
  }

  state = model.visibility(id)
  owners = causing_entries(setup, id, model)
  opening = "It {state.predicate} on {model.name}"
  if state == :shown {
    return opening
      + if owners.is_empty() { ", and has no conditions." } else { ", since no condition holds." }
  }

  reasons = owners.map(owner => reason(setup, id, owner, state))
  "{opening}, because {reasons.join(", and ")}."
}

// Says what the rules of `owner`, which is the entry or a menu around it, have to do with it.
fn reason(setup: Setup, id: EntryId, owner: EntryId, state: Visibility) -> Text {
  claim if owner != id { result.contains(menu_phrase(setup, owner)) }

  if owner == id {
    return "its own condition {if state is :hidden | :grayed { "holds" } else { "is unknown" }}"
  }

  "it's inside the menu \"{setup.entries[owner].title}\", which {state.predicate}"
}

// Returns the settings in the parts that decide an entry's visibility. Of an unknown comparison's
// two settings, only one that's missing is responsible.
pub fn responsible_settings(setup: Setup, id: EntryId, model: Model) -> List<SettingId> {
  claim every setting: SettingId {
    result.has(setting) == is_responsible_setting(setup, id, model.values, setting)
  }

  // The user isn't sent to the wrong place: while these stay as they are, a hidden entry stays
  // hidden.
  claim if is_hidden(setup, id, model.values) {
    every other: Values {
      if every setting in result { other.get(setting) == model.values.get(setting) } {
        is_hidden(setup, id, other)
      }
    }
  }

  parts = deciding_parts(setup, id, model.values)
  found = settings_behind_all(parts, model.values)
  proof same_settings_same_answers(parts, model.values, found)
  found
}

fn deciding_parts(setup: Setup, id: EntryId, values: Values) -> List<Comparison> {
  claim every part: Comparison {
    result.has(part) == is_deciding_part(setup, id, values, part)
  }

  claim if is_hidden(setup, id, values) {
    every part in result { part.truth(values) != :unknown }
  }

  // They're enough to hide it, whatever happens to the rest.
  claim if is_hidden(setup, id, values) {
    every other: Values {
      if come_out_alike(result, values, other) { is_hidden(setup, id, other) }
    }
  }

  causes = visibility.causes(setup, id, values)
  parts = causes.flat_map(cause => cause.rule.condition.deciding(values))

  // Any one of the causes is enough, so follow the first.
  prove every other: Values {
    if is_hidden(setup, id, values) and come_out_alike(parts, values, other) {
      is_hidden(setup, id, other)
    }
  } by {
    spec first = causes[0]
    visibility.rule_on_trail_counts(setup, id, other, first)
  }

  parts
}

fn settings_behind_all(parts: [Comparison], values: Values) -> List<SettingId> {
  claim every setting: SettingId {
    result.has(setting) == any part in parts { turns_on(part, values, setting) }
  }

  Set.of(parts.flat_map(part => settings_behind(part, values))).keys()
}

fn settings_behind(comparison: Comparison, values: Values) -> List<SettingId> {
  claim every setting: SettingId { result.has(setting) == turns_on(comparison, values, setting) }

  is_unknown = comparison.truth(values) == :unknown
  comparison.settings().filter(setting => not (is_unknown and values.has(setting)))
}

// Returns the menus around an entry that are responsible for hiding it or graying it out.
pub fn responsible_menus(setup: Setup, id: EntryId, model: Model) -> List<EntryId> {
  proved require model.is_for(setup)
  claim every menu: EntryId {
    result.has(menu) == is_responsible_menu(setup, id, model.values, menu)
  }

  if model.visibility(id) == :shown { return [] }
  causing_entries(setup, id, model).filter(owner => owner != id)
}

fn causing_entries(setup: Setup, id: EntryId, model: Model) -> List<EntryId> {
  claim every owner: EntryId {
    result.has(owner) == any cause: Cause {
      is_to_blame(setup, id, model.values, cause) and cause.owner == owner
    }
  }

  Set.of(visibility.causes(setup, id, model.values).map(cause => cause.owner)).keys()
}

// Says where a setting is changed, and whether that can be done on this model.
pub fn whereabouts(setup: Setup, id: SettingId, model: Model) -> Text {
  match setup.settings[id].source {
    :fact => "a fact of the hardware"
    :variable => "in no menu"
    :option(entry) if model.visibility(entry) == :shown => "in {setup.path(entry)}"
    :option(entry) => "its option {model.visibility(entry).predicate}"
  }
}

// Says what a fix does for an entry, and warns if it can't be made from this model's menus.
pub fn fix_text(setup: Setup, id: EntryId, model: Model, fix: Fix) -> Text {
  setting = setup.settings[fix.setting]
  var text = "Set {setting.name} to {setting.domain.value_text(fix.value)} to {goal(model.visibility(id))} it"
  if fix.outcome != :shown { text.add(", though it {fix.outcome.predicate}") }
  if not (setting.source is :option(own) and model.visibility(own) == :shown) {
    text.add(" ({setting.name}: {whereabouts(setup, fix.setting, model)})")
  }

  text + "."
}

pub fn fix_count_text(state: Visibility, count: Size) -> Text {
  if count == 0 {
    return "No single setting change is sure to {goal(state)} it."
  }

  "{count.with_noun("single setting change", "single setting changes")} would {goal(state)} it."
}

pub fn goal(state: Visibility) -> Str {
  if state is :hidden | :maybe_hidden { "reveal" } else { "enable" }
}
