import ./condition { Truth, Values }
import ./setup { ids_by_name }

fn parsed(text: Str) -> Condition {
  settings = [
    Setting { name: "mode", title: "", domain: :choices(["uefi", "legacy"]), source: :variable },
    Setting { name: "delay", title: "", domain: :range(0, 30), source: :variable },
    Setting { name: "note", title: "", domain: :range(0, 30), source: :variable },
  ]
  ids = ids_by_name(settings)
  parse(text, Scope { settings, ids })
}

// The mode is legacy, the delay is 5, and `note` is missing.
fn saved() -> Values { Map.of_pairs([(SettingId(0), 1), (SettingId(1), 5)]) }

fn truth_of(text: Str) -> Truth { parsed(text).truth(saved()) }

fn mistake_in(text: Str) -> Text {
  _ = parsed(text) catch e { return e.message }
  "none"
}

test "every kind of comparison is read" {
  expect truth_of(each("mode == legacy", "mode!=uefi", "delay<=5", "delay >= 0x5", "true")) == :yes
  expect truth_of(each("delay < 6", "delay > -1", "delay == delay")) == :yes
  expect truth_of(each("mode == uefi", "delay < 5", "delay > 5", "delay > 999", "false")) == :no
  expect truth_of(each("note == 1", "delay < note")) == :unknown
}

test "`not` binds tightest, then `and`, then `or`" {
  expect truth_of("true or true and false") == :yes
  expect truth_of("(true or true) and false") == :no
  expect truth_of("not false and false") == :no
  expect truth_of("not (false and false)") == :yes
}

test "a comparison knows where it's written" {
  text = "( mode == legacy and  not delay>9 ) or false"
  expect parsed(text).comparisons().map(part => copy text[part.start..part.end])
    == ["mode == legacy", "delay>9", "false"]
}

table Gap | text: Str {
  tight   | ""
  space   | " "
  wide    | " \t "
}

test "a comparison's place has none of the spaces around it" (choices: [Gap; 9]) {
  gaps = choices.map(gap => gap.text)
  first = "delay{gaps[0]}<={gaps[1]}note"
  second = "mode{gaps[2]}!={gaps[3]}uefi"
  text = "{gaps[4]}not{gaps[5]}({gaps[6]}{first} {gaps[7]}or {second}{gaps[8]})and {gaps[0]}true{gaps[1]}"
  expect parsed(text).comparisons().map(part => copy text[part.start..part.end])
    == [first, second, "true"]
}

test "mistakes are explained" {
  expect mistake_in(each("", "true and", "or true", "é")) == "expected a setting's name"
  expect mistake_in("mood == uefi") == "there's no setting named `mood`"
  expect mistake_in("mode = uefi") == "expected ==, !=, <, <=, > or >= after `mode`"
  expect mistake_in("mode < uefi") == "`mode` has choices, so compare it with == or !="
  expect mistake_in("mode == bios") == "compare `mode` with one of uefi, legacy"
  expect mistake_in("delay == mode")
    == "compare `delay` with a number, or with a setting that holds one"
  expect mistake_in("(true") == "expected `)`"
  expect mistake_in("true && false") == "expected `and` or `or` before `&& false`"
  expect mistake_in(each("(", "not ").repeat(100_000)) == "the condition is nested too deeply"
}

test "parentheses and `not` nest 500 deep, and no deeper" {
  (open, close) = each(("(", ")"), ("not ", ""), ("(true and ", ")"))
  expect truth_of("{open.repeat(500)}true{close.repeat(500)}") == :yes
  expect mistake_in("{open.repeat(501)}true{close.repeat(501)}")
    == "the condition is nested too deeply"
}

test "no text makes it panic" (text: Text) { _ = mistake_in(text) }
