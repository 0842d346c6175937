import ./fleet { Fleet }
import ./samples

// Every option is off, and so is the fact `f`. Each line is a name, and what hides that option.
fn switches(rules: [(Str, Str)]) -> Fleet {
  menus = rules.map(((name, rule)) => "option {name} \"{name}\": off, on\n hide if {rule}\n")
  saved = rules.map(((name, _)) => "{name} = off\n")
  samples.one_model(menus.join("") + "fact f \"F\": off, on", saved.join("") + "f = off")
}

fn names(fleet: Fleet, ids: [SettingId]) -> Text {
  ids.map(id => copy fleet.setup.settings[id].name).sorted().join(" ")
}

// Returns the options that have a bearing on revealing the first, and those worth setting next.
fn options_for(rules: [(Str, Str)]) -> (Text, Text) {
  fleet = switches(rules)
  values = fleet.models[0].values
  var budget = Budget { left: 10_000 }
  goal = Goal { setup: fleet.setup, values, entry: setup.EntryId(0), effects: [:hide] }
  puzzle = Puzzle.new(goal, :sure, edit budget)
  (names(fleet, puzzle.locks.keys()), names(fleet, puzzle.next_options(values, edit budget)))
}

test "an option has a bearing if the entry waits for it, or an option that has one does" {
  expect options_for([("go", "a == off"), ("a", "b == off"), ("b", "false"), ("c", "a == off")])
    == ("a b", "b")
}

test "an option has none if it's already as it should be" {
  expect options_for([("go", "a == off or b == on"), ("a", "false"), ("b", "false")]) == ("a", "a")
}

test "an option has none if what never changes settles its condition" {
  settled = each("f == on", "stuck == on", "content == on")
  expect options_for([
    ("go", "a == off or ({settled} and b == off)"),
    ("a", "false"),
    ("b", "false"),
    ("stuck", "f == off"),
    ("content", "false"),
  ]) == ("a", "a")
}

test "nothing has a bearing if the entry waits for two options that lock each other" {
  expect options_for([
    ("go", "c == off or a == off"),
    ("a", "b == off"),
    ("b", "a == off"),
    ("c", "false"),
  ]) == ("", "")
}

test "unrelated options are set in one order, but one that may lock another is weighed against it" {
  expect options_for([("go", "a == off or b == off"), ("a", "false"), ("b", "false")])
    == ("a b", "a")
  expect options_for([("go", "a == off or b == off"), ("a", "b == on"), ("b", "a == on")])
    == ("a b", "a b")
}
