import ./fleet { Fleet }
import ./samples

// An entry that's hidden by this condition, on a model where `gone` and `lost` are missing.
fn hidden_by(text: Str) -> Fleet {
  menus = """
    option a "A": 0..9
    option b "B": 0..9
    option gone "Gone": 0..9
    fact four "Four": 0..9
    fact lost "Lost": 0..9
    action "Go"
      hide if {text}
    """
  samples.one_model(menus, "a = 1\nb = 2\nfour = 4")
}

fn need_to_reveal(fleet: Fleet) -> Need {
  options = Set.of([SettingId(0), SettingId(1), SettingId(2)])
  of(fleet.setup.entries[3].rules[0].condition, :no, fleet.models[0].values, options, :sure)
}

fn obstacles_of(text: Str) -> Text {
  fleet = hidden_by(text)
  found =
    need_to_reveal(fleet).obstacles(fleet.models[0].values, id => 3 - Int(id)) else return "met"
  found.map(id => copy fleet.setup.settings[id].name).join(" ")
}

test "a part that can't change settles a need, or drops out of it" {
  expect need_to_reveal(hidden_by("a == 1 and four == 5")) == :all_of([])
  expect need_to_reveal(hidden_by("a == 1 or {each("four == 4", "lost == 4", "b < lost")}"))
    == :any_of([])
  expect need_to_reveal(hidden_by("not (a < four or lost == 4)")) is :answer(comparison, :yes)
    and comparison.right == :constant(4)
}

test obstacles_of {
  "a == 0 or b == 0"          => "met"
  "a == 1 and b == 2"         => "a b"
  "a == 1 or b == 2"          => "b"
  "a < b"                     => "a b"
  "a == 0 or gone == 0"       => "gone"
  "not (a == 0 or gone == 0)" => "a gone"
  "four == 4"                 => ""
}
