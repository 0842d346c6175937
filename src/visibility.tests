import ./condition { Comparison }
import ./plain_model { World, entry_count }
import ./setup { Entry, SettingId }

const outer_menu = EntryId(0)
const inner_menu = EntryId(1)
const action = EntryId(2)

// Each entry is inside the one before. Entry n is hidden by setting n, and grayed by setting n + 3.
fn nested() -> Setup {
  entries = List.filled_by(3, at => Entry {
    title: "{at}",
    kind: if at < 2 { :menu } else { :action },
    menu: if at > 0 { EntryId(at - 1) } else { none },
    rules: [if_set(:hide, at), if_set(:gray, at + 3)],
  })

  Setup { settings: [], entries }
}

fn if_set(effect: Effect, setting: Size) -> Rule {
  comparison = Comparison {
    left: :setting(SettingId(setting)),
    relation: :equal,
    right: :constant(1),
    start: 0,
    end: 0,
  }

  Rule { effect, condition: :compare(comparison), text: "", line: 1 }
}

// Takes a digit for each setting, or ? if it's missing.
fn saved(digits: Str) -> Values {
  var values = Values()
  for at, digit in digits.bytes {
    if digit.to_digit(10) is some(value) { values[SettingId(at)] = value }
  }

  values
}

fn outcome(digits: Str) -> (Visibility, List<EntryId>) {
  owners = causes(nested(), action, saved(digits)).map(cause => cause.owner)
  (of(nested(), action, saved(digits)), owners)
}

test "an entry in a hidden menu is hidden, and that menu is blamed" {
  expect outcome("100000") == (:hidden, [outer_menu])
  expect outcome("?1?111") == (:hidden, [inner_menu])
  expect outcome("101000") == (:hidden, [outer_menu, action])
}

test "a hidden entry doesn't hide its menu" {
  expect of(nested(), inner_menu, saved("001001")) == :shown
}

test "graying is inherited too, and counts only for what isn't hidden" {
  expect outcome("00010?") == (:grayed, [outer_menu])
  expect outcome("0000?0") == (:maybe_grayed, [inner_menu])
  expect outcome("0?0001") == (:maybe_hidden, [inner_menu])
}

test "an entry is shown because all of the rules are false" {
  (visibility, owners) = outcome("000000")
  expect visibility == :shown and owners.size == 6
}

expect nested().trail(action) == [outer_menu, inner_menu, action]

test "visibility and blame agree with the plain model" (world: World) {
  fleet = world.loaded()
  for at, model in fleet.models {
    for entry in 0..entry_count {
      id = EntryId(entry)
      expect model.visibility(id).name == world.visibility(entry, world.saved(at))
      expect causes(fleet.setup, id, model.values).map(cause => (Int(cause.owner), cause.rule.line))
        == world.blamed(entry, world.saved(at)).map(rule => (rule.owner, rule.line))
    }
  }
}
