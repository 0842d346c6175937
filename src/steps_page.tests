import ./plain_model { EntryNumber, World, entry_count, numbers, predicate, value_text }
import ./routes { to_boot_mode_steps }
import ./samples
import ./screen { Screen, after, down, escape }

fn Screen.rows(self) -> List<Text> {
  @lines().filter(line => line.starts_with("Also ") or line.cut_text(". ").0.to_int() is not none)
}

fn on_legacy(keys: Str) -> Screen {
  var shown = screen.start(samples.laptops_and_legacy())
  shown.press("\t\t\t{keys}")
  shown
}

test "the steps are numbered, and the other entries that they'd change are below them" {
  shown = after(to_boot_mode_steps)
  expect shown.shows(
    "2 steps would enable it on travel-13. 2 other entries would end up different."
  )
  expect shown.rows() == [
    "1. Security > Administrator Password from unset to set",
    "2. Security > Secure Boot from on to off",
    "Also Secure Boot Security grayed out to shown",
    "Also Restore Factory Keys Security shown to hidden",
  ]
}

test "t tries all the steps as one trial, whichever row is selected" {
  var shown = after("{to_boot_mode_steps}{down.repeat(each(0..4))}t")
  expect shown.shows("It's already shown on travel-13.") and shown.shows("[travel-13 (tried)]")
  expect not shown.shows("t try")

  shown.press("{escape}s")
  expect shown.shows("It's already shown on travel-13.")

  shown.press("u")
  expect shown.lines() == after(to_boot_mode_steps).lines()
}

test "Enter explains a step's option, or an entry that would change" {
  expect after("{to_boot_mode_steps}\r").shows("Security > Administrator Password It is shown")
  expect after("{to_boot_mode_steps}{down}\r").shows("Security > Secure Boot It is grayed out")
  expect after("{to_boot_mode_steps}{down.repeat(3)}\r")
    .shows("Security > Restore Factory Keys It is shown")
}

test "c, m and v are about the entry that the steps are for, whichever step is selected" {
  second_step = "{to_boot_mode_steps}{down}"
  expect after(second_step).highlighted() == ["2. Security > Secure Boot from on to off"]
  expect after("{second_step}c").shows("Compare Startup > Boot Mode")
  expect after("{second_step}v").shows("Boot Mode (boot_mode)")

  menu = after("{second_step}m")
  expect menu.shows("Startup") and menu.highlighted() == ["Boot Mode [uefi] grayed out"]
}

test "Esc comes back to the row that was opened, even if another has the same entry" {
  row = each(0..4)
  expect after("{to_boot_mode_steps}{down.repeat(row)}\r{escape}").app.selected == row
}

test "s works wherever c does" {
  keys = each("\t{down}\r", "\t/boot mode\r", "\t/boot mode\rc", "\t/boot mode\rv", "\td{down}")
  expect after(keys).shows("s steps")
    and after("{keys}s").lines() == after(to_boot_mode_steps).lines()
}

test "s has no hint on its own page, or where there's no entry to compare" {
  expect not after(each(to_boot_mode_steps, "w", "/", "{to_boot_mode_steps}tw")).shows("s steps")
}

test "another model has its own steps" {
  expect after("{to_boot_mode_steps}\t").shows("It's already shown on prototype.")
  expect after("{to_boot_mode_steps}\t\t").rows().first()
    == "1. Security > Secure Boot from on to off"
}

test "steps reveal an entry that no single fix does" {
  expect on_legacy("/http\r").shows("No single setting change is sure to reveal it.")
  expect on_legacy("/http\rs").rows() == [
    "1. Advanced > Network Stack from off to on",
    "2. Startup > Boot Mode from legacy to uefi",
    "Also Fast Boot Startup hidden to shown",
    "Also Network Boot Startup hidden to shown",
    "Also PXE Boot Startup > Network Boot hidden to shown",
    "Also PXE Retries Startup > Network Boot hidden to shown",
    "Also Secure Boot Security hidden to grayed out",
  ]
}

test "it warns if the entry will be grayed out, or may be" {
  expect on_legacy("/secure boot\rs")
    .shows("1 step would reveal it on legacy. Warning: it is grayed out then.")
  expect on_legacy("/admin\rvt?\r/secure boot\rs").shows("Warning: it may be grayed out then.")
  expect not on_legacy("/http\rs").shows("Warning")
}

test "the steps follow the trials" {
  var shown = on_legacy("/secure boot\rvton\r/http\rs")
  expect shown.shows("No steps would work") and shown.rows() == [] and not shown.shows("t try")
  shown.press("u")
  expect shown.lines() == on_legacy("/http\rs").lines()

  expect after("/memory tuning\rs").shows("No steps would work")
}

fn Screen.missing_rows(self) -> List<Text> { @lines().filter(line => line.starts_with("Missing ")) }

test "a missing value that's in the way is listed, and Enter opens it" {
  var shown = after("\t\t/chip state\rs")
  expect shown.shows("No steps are sure to work") and not shown.shows("t try")
  expect shown.missing_rows() == ["Missing Security chip (tpm)"]

  shown.press("\r")
  expect shown.shows("Security chip (tpm) On prototype it's missing")

  (value, answer) = each(("v2", "It's already shown"), ("absent", "No steps would work"))
  shown.press("t{value}\r{escape}")
  expect shown.shows(answer) and shown.missing_rows() == []
}

test "a missing value doesn't put sure steps or a known block in doubt" {
  expect after("\t\t/{each("pxe boot", "debug port", "video")}\rs").shows("No steps would work")
  expect after("\t\t/usb\rs").rows().first() == "1. Startup > Fast Boot from ? to off"
}

test "an entry that may be hidden gets the cautious answer, even if it's grayed out for good" {
  menus = """
    fact lid "Lid": open, shut
    action "Flash"
      hide if lid == shut
      gray if true
    """
  var shown = screen.of_one_model(menus)
  shown.press("s")
  expect shown.shows("No steps are sure to work") and shown.missing_rows() == ["Missing Lid (lid)"]

  (value, goal) = each(("open", "enable"), ("shut", "reveal"))
  shown.press("\rt{value}\r{escape}")
  expect shown.shows(
    "No steps would work: nothing that a tester can do in the menus is sure to {goal} it"
  )
}

test "the missing values that are listed follow the trials, and so does the selection" {
  menus = """
    fact lid "Lid": open, shut
    fact dock "Dock": absent, fitted
    action "Flash"
      hide if dock == absent or lid == shut
    """
  (lid, dock) = ("Missing Lid (lid)", "Missing Dock (dock)")
  var shown = screen.of_one_model(menus)
  shown.press("s")
  expect shown.missing_rows() == [lid, dock]

  shown.press("{down}\r")
  expect shown.shows("Dock (dock) On x it's missing")
  shown.press(escape)
  expect shown.highlighted() == [dock]

  shown.press("\rtfitted\r{escape}")
  expect shown.missing_rows() == [lid]
  shown.press("u")
  expect shown.missing_rows() == [lid, dock] and shown.highlighted() == [lid]
}

fn steps_to_tune(mode_rule: Str, tune_rule: Str, saved: Str) -> Screen {
  menus = """
    fact memory "Memory": 1..256
    option mode "Mode": basic, expert
      {mode_rule}
    action "Tune"
      {tune_rule}
    """
  var shown = screen.of_one_model(menus, "mode = basic\n{saved}")
  shown.press("/tune\rs")
  shown
}

test "a missing value may be in the way of a step" {
  (saved, answer) = each(
    ("", "No steps are sure to work"),
    ("memory = 16", "1 step would"),
    ("memory = 4", "No steps would work"),
  )
  shown = steps_to_tune("gray if memory < 8", "hide if mode == basic", saved)
  expect shown.shows(answer) and shown.shows("Missing Memory (memory)") == saved.is_empty()
}

test "a range doesn't settle a missing value, either way" {
  shown = steps_to_tune("", "hide if mode == basic or memory {each(">", "<=")} 256", "")
  expect shown.shows("No steps are sure to work")
  expect shown.missing_rows() == ["Missing Memory (memory)"]
}

test "an option that's set twice has the right old value each time" {
  menus = """
    menu "M"
      option lock "Lock": off, on
      option size "Size": 0..0x7FFFFFFFFFFFFFFF
        gray if lock == on
      action "Go"
        hide if lock == off or size < 4096
    """
  (saved, first) = each(("lock = on", "on"), ("", "?"))
  var shown = screen.of_one_model(menus, "size = 0\n{saved}")
  shown.press("/go\rs")
  expect shown.rows().first_items(3) == [
    "1. M > Lock from {first} to off",
    "2. M > Size from 0 to 4096",
    "3. M > Lock from off to on",
  ]

  // If the lock's value was missing, it only now becomes certain that Size is grayed out.
  expect shown.rows()[3..] + []
    == if first == "?" { ["Also Size M may be grayed to grayed out"] } else { List<Text>() }
  expect shown.shows("No other entry would end up different.") == (first == "on")
}

test "a tester who follows the page in the plain model gets what it says" (
  world: World,
  entry: EntryNumber,
) {
  var shown = screen.start(world.loaded(), (120, 40))
  shown.press("/E{entry}\rs")
  start = world.saved(0)
  expect shown.shows("already shown") == (world.visibility(entry, start) == "shown")
  if shown.rows().is_empty() { return }

  var now = copy start, expected = List<Text>()
  for at, row in shown.rows().filter(row => not row.starts_with("Also")) {
    which = row.cut_last('E').1?.get(0)?.to_digit(10) else panic("no title")
    value = row.words().last()?.trim_prefix("c").to_int() else panic("no value")
    expect world.is_option(which) and world.allowed(which).has(value)
    expect world.visibility(which, now) == "shown"
    expected.push(
      "{at + 1}. {world.path(which)} from {value_text(which, now[which])} to {value_text(which, value)}"
    )
    now[which] = value
  }

  for other in numbers(0, entry_count - 1) {
    (before, then) = (world.label_for(other, start), world.label_for(other, now))
    if other != entry and before != then {
      expected.push("Also {world.title_and_menus(other)} {before} to {then}")
    }
  }

  outcome = world.visibility(entry, now)
  expect shown.rows() == expected and not outcome.contains("hidden")
  expect shown.shows("Warning: it {predicate(outcome)} then.") == (outcome != "shown")

  shown.press("t{escape}")
  expect shown.shows("It {predicate(outcome)} on m0")
}
