import ./description
import ./samples
import ./plain_model { World, numbers, setting_count, value_text }
import ./source_lines { Mistake }

fn parsed(text: Str) -> Values {
  parse(text, description.parse("option a \"A\": off, on\noption n \"N\": -5..5"))
}

test "values are read, and one that's left out is missing" {
  expect parsed("# saved\r\n\r\n n=-5 # low\r\na = on")
    == Map.of_pairs([(SettingId(0), 1), (SettingId(1), -5)])
  expect parsed("n = 0").get(SettingId(0)) is none
  expect parsed("").is_empty()
}

test "a mistake is reported with its line" {
  (line, message) = each(
    ("n 3", "expected `name = value`"),
    ("b = on", "there's no setting named `b`"),
    ("a = off", "`a` already has a value"),
    ("n = 6", "`n` has to be one of -5..5"),
    ("n = 0xFFFFFFFFFFFFFFFF", "`n` has to be one of -5..5"),
    ("n = -9223372036854775809", "`n` has to be one of -5..5"),
    ("n =", "`n` has to be one of -5..5"),
    ("n = 1.5", "didn't expect `.5`"),
    ("# saved\rn = 1\r", "end lines with LF or CR LF, not with CR alone"),
  )
  expect parsed("a = on\n{line}") fails Mistake { line: 2, message }
}

test "a choice may be spelled like a number that's out of range" {
  setup =
    description.parse("option k \"K\": 0x0, 0xFFFFFFFFFFFFFFFF\n  hide if k == 0xFFFFFFFFFFFFFFFF")
  values = parse("k = 0xFFFFFFFFFFFFFFFF", setup)
  expect values == Map.of_pairs([(SettingId(0), 1)])
  expect setup.entries[0].rules[0].condition.truth(values) == :yes
}

test "a bad line is never skipped, wherever it is" {
  setup = description.parse(samples.menus)
  bad = each("oops = on", "tpm", "tpm = v3", "tpm = v1 v2", "= v1")
  ending = each("\n", "\r\n")
  for at in 0..=samples.prototype.lines().size {
    text = samples.with_line(samples.prototype, at, bad, ending)
    reported = {
      _ = parse(text, setup)
      0
    } catch e {
      e.line
    }

    expect reported == at + 1
  }
}

fn rewritten(menus: Str, saved: Str) -> Text {
  setup = description.parse(menus)
  text_of(parse(saved, setup), setup)
}

test "values are written in the description's order, without comments or missing ones" {
  menus = "option b \"B\": 0x3F8, 0x2F8\nfact gone \"Gone\": no, yes\nvariable a \"A\": -5..0xFFFF"
  expect rewritten(menus, "# saved\r\na=0x1000 # big\r\n\r\nb = 0x2F8") == "b = 0x2F8\na = 4096\n"
  expect rewritten(menus, "# nothing") == ""
}

test "any number is written in decimal" (drawn: Int) {
  number = each(drawn, Int.min_value(), Int.max_value())
  menus = "option n \"N\": {Int.min_value()}..{Int.max_value()}"
  expect rewritten(menus, "n={number}") == "n = {number}\n"
}

test "a choice is written as it's spelled, even if it looks like a number or a keyword" {
  choices = ["1", "0", "01", "0x1", "-1", "-", "_", "On", "on", "not", "0xFFFFFFFFFFFFFFFF"]
  line = "A-b_0 = {each(choices)}\n"
  expect rewritten("option A-b_0 \"A\": {choices.join(", ")}", line) == line
}

test "any model is written as the plain model has it, and loads as it was" (world: World) {
  fleet = world.loaded()
  saved = world.saved(0)

  // Options are declared before facts and variables.
  lines = numbers(0, setting_count - 1)
    .sorted_by(which => not world.is_option(which))
    .filter(which => saved[which] is not none)
    .map(which => "s{which} = {value_text(which, saved[which])}\n")

  text = text_of(fleet.models[0].values, fleet.setup)
  expect text == lines.join("") and parse(text, fleet.setup) == fleet.models[0].values.value
}
