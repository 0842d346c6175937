import ./plain_model { World, entry_count, numbers, setting_count }
import ./routes { to_pxe_boot, to_tpm, to_usb_boot }
import ./screen { after, backspace, down, escape, page_down }

test "an explanation leads to the settings responsible, and back" {
  expect after("{to_usb_boot}\t")
    .shows("Setting fast_boot = on (in Startup > Fast Boot) Setting boot_delay = 2")

  fast_boot = after("{to_usb_boot}\t\r")
  expect fast_boot.shows("Fast Boot (fast_boot) On travel-13 it's on (in Startup > Fast Boot).")
  expect fast_boot.shows("By model: office-14 off, travel-13 on, prototype ?")
  expect fast_boot.shows(
    "Set by Fast Boot Startup shown Read by Show Logo Main grayed out Read by USB Boot Startup hidden"
  )
  expect after("{to_usb_boot}\t{down}\r{escape}").highlighted().last() is some(row)
    and row.contains("boot_delay = 2")
}

test "a setting leads to its option's explanation" {
  expect after("{to_usb_boot}\t\r\r").shows("Startup > Fast Boot It is shown on travel-13")
}

test "an explanation leads to the menu responsible" {
  expect after("{to_pxe_boot}\t{down}\r").shows("Startup > Network Boot It is hidden on travel-13")
}

test "a fact has a page too" {
  expect after("{to_pxe_boot}\t\t\r").shows("On prototype it's absent (a fact of the hardware).")
}

test "PgDn moves through a setting's readers, if the text above them fits" {
  menus = "variable v \"Variable\": a, b\n" + "action \"A\"\n hide if v == a\n".repeat(50)
  var shown = screen.of_one_model(menus)
  shown.press("/variable\r{page_down}")
  expect shown.app.selected > 10
}

test "m goes to the subject's place in the menus, even if it's hidden" {
  expect after("{to_usb_boot}\t\rm").highlighted() == ["Fast Boot [on]"]
  expect after("{to_pxe_boot}\tm").highlighted() == ["PXE Boot [ipv4] hidden"]
}

test "Backspace goes up to the menu around this one" {
  expect after("{to_pxe_boot}\tm{backspace}").highlighted() == ["Network Boot > hidden"]
}

test "v opens an option's setting, even if nothing reads it" {
  shown = after("{each("\r", "/language\r", "/language\rc")}vtfrench\r")
  expect shown.shows("Language (language) On office-14 it's french")
  expect not after("").shows("v value") and after("v").lines() == after("").lines()
}

test "hardware can be tried, even as missing, and each trial is undone in turn" {
  var shown = after("{to_tpm}t?\r")
  expect shown.shows("it's missing") and shown.shows("Security Chip Security may be hidden")

  shown.press("tabsent\r")
  expect shown.shows("it's absent") and shown.shows("Security Chip Security hidden")
  expect shown.shows("The saved value is v2.")

  shown.press("tv3\r")
  expect shown.shows("`v3` isn't allowed.")
    and shown.shows("one of absent, v1, v2, or ? for missing")

  shown.press("absent\ru")
  expect shown.shows("On office-14 it's missing")

  shown.press("u")
  expect shown.lines() == after(to_tpm).lines()
}

test "Esc cancels, and until then other keys are typed or ignored" {
  var shown = after("{to_tpm}tv1\tuwsqt")
  expect shown.shows("v1uwsqt") and shown.shows("[office-14]") and not shown.session.has_quit()
  expect not shown.shows("t try a value")

  shown.press(escape)
  expect shown.lines() == after(to_tpm).lines()
}

test "Enter with nothing typed leaves the question as it is" {
  before = "{to_tpm}t{each("", "  ", "v3\r")}"
  var shown = after("{before}\r")
  expect shown.lines() == after(before).lines() and shown.shows("Try a value")
  expect not shown.shows("`` isn't allowed") and shown.fleet.models[0].trials.is_empty()

  shown.press("v1\r")
  expect shown.shows("On office-14 it's v1")
}

test "a number is written as in a model's file" {
  expect after("/delay\rvt{each("16", "0x10", " 016 ")}\r").shows("On office-14 it's 16")

  refused = after("/delay\rvt{each("31", "-1", "+3", "3 4", "??", "0x10000000000000003")}\r")
  expect refused.shows("isn't allowed. It has to be one of 0..30, or ? for missing.")
  expect refused.fleet.models[0].trials.is_empty()
}

test "trials that cancel out leave no mark, and can still be undone" {
  var shown = after("{to_tpm}tv1\rtv2\r")
  expect not shown.shows("tried") and shown.shows("u undo")
  shown.press("u")
  expect shown.shows("[office-14 (tried)]") and shown.shows("it's v1")
}

test "a missing value that's tried is given as the saved one" {
  expect after("\t\t{to_tpm}tv1\r").shows("The saved value is missing.")
  expect not after("\t\t{to_tpm}t?\r").shows("u undo")
}

test "a refusal names every choice, however many there are" {
  choices = List.filled_by(300, at => "choice{at}")
  menus = "option o \"O\": {choices.join(", ")}"
  var shown = screen.of_one_model(menus)
  shown.press("vtnone\r")
  expect shown.shows("`none` isn't allowed.")
  seen = shown.scroll_through()
  expect choices.all(choice => seen.contains("{choice},")) and seen.contains("? for missing.")
}

test "a setting's page lists its option and its readers, as the plain model has them" (
  world: World,
) {
  which = each(0..setting_count)
  var shown = screen.start(world.loaded(), (100, 24))
  shown.open_setting(which)

  var expected = List<Text>()
  for entry in numbers(0, entry_count - 1) {
    row = "{world.title_and_menus(entry)} {world.label(entry, 0)}"
    if entry == which and world.is_option(which) {
      expected.insert(0, "Set by {row}")
    } else if world.rules_around(entry)
        .any(rule => rule.owner == entry and world.written(rule.formula).contains("s{which}")) {
      expected.push("Read by {row}")
    }
  }

  expect shown.lines().filter(line => line.contains(" by E")) == expected
  expect shown.shows("No condition reads it.") == expected.is_empty()
  expect shown.shows("({world.whereabouts(which, world.saved(0))}).")
}
