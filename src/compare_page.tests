import ./plain_model {
  EntryNumber, World, entry_count, model_count, numbers, setting_count, value_text,
}
import ./samples
import ./screen { after, down }

const compare_usb_boot = "/usb\rc"

test "an entry is compared with every setting that could affect it" {
  shown = after(compare_usb_boot)
  expect shown.shows("office-14 travel-13 prototype USB Boot Startup shown hidden may be hidden")
  expect shown.shows("* fast_boot off on ? boot_delay 2 2 2 * admin_password set unset set")
}

test "each model's deciding values are underlined" {
  row = after(compare_usb_boot).frame
      .runs()
      .first_where(runs => runs.any(run => run.text.contains("boot_delay")))
    else panic("no such row")
  expect row.filter(run => run.text.trim() == "2").map(run => run.style.underline)
    == [false, true, false]
}

test "a comparison includes the settings of the menus around the entry" {
  expect after("/http\rc").shows("* lan fitted fitted absent * network_stack on off ? boot_mode")
}

test "a comparison leads to the explanation and to the settings" {
  expect after("{compare_usb_boot}\t\r").shows("It is hidden on travel-13")
  expect after("{compare_usb_boot}{down}\r").shows("Fast Boot (fast_boot)")
}

test "d lists just the entries that differ, and each opens its comparison" {
  shown = after("d")
  expect shown.shows("Show Logo Main shown grayed out may be grayed Boot Mode Startup grayed out")
  expect shown.shows("USB Boot Startup shown hidden may be hidden")
  expect not shown.shows("Language") and not shown.shows("Debug Port")
  expect after("d{down}{down}\r").shows("Compare Startup > USB Boot")
}

test "it says so if the models agree" {
  var shown = screen.of_models(samples.menus, [("a", samples.office), ("b", samples.office)])
  shown.press("d")
  expect shown.shows("Every entry has the same visibility")
}

test "models that don't fit come into view when they're chosen" {
  var narrow = screen.start(samples.laptops(), (60, 24))
  narrow.press(compare_usb_boot)
  expect narrow.shows("Models 1 to 2 of 3") and narrow.shows("* fast_boot off on boot_delay")
  narrow.press("\t\t")
  expect narrow.shows("Models 2 to 3 of 3") and narrow.shows("* fast_boot on ? boot_delay")
}

test "the last of four models is shown beside two others at 80 columns" {
  var shown = screen.start(samples.laptops_and_legacy())
  shown.press("\t\t\t/http\r{each("c", "d")}")
  expect shown.lines().has("travel-13 prototype legacy") and shown.shows("Models 2 to 4 of 4")
}

test "one model's long name doesn't crowd out the others" {
  names = ["a", "b", "c", "long".repeat(12)]
  var shown = screen.of_models(samples.menus, names.map(name => (name[..], samples.office)))
  shown.press(compare_usb_boot)
  expect shown.lines().has("a b c") and shown.shows("USB Boot Startup shown shown shown")
}

type Width = Int where 13 <= it <= 40

test "no run of columns that fits and has the chosen one is longer than the one shown" (
  others: List<Width>,
  own: Width,
  place: u8,
  room: u8,
) {
  var widths = others.map(width => Int(width))
  chosen = place % (widths.size + 1)
  widths.insert(chosen, own)
  (first, count) = columns_to_show(widths, chosen, room)
  expect first <= chosen < first + count
  expect count == 1 or widths[first..first + count].sum() + count <= room

  for start in 0..=chosen {
    end = max(start + count, chosen) + 1
    expect end > widths.size or widths[start..end].sum() + end - start > room
  }
}

test "a long name for a model leaves room for the entries' titles" {
  folder = "firmware/exports/2027-01-05/nightly-build-4471/consumer-notebooks"
  (office, travel) = ("{folder}/office/settings.txt", "{folder}/travel/settings.txt")
  var shown = screen.of_models(samples.menus, [(office, samples.office), (travel, samples.travel)])
  shown.press("\td")
  expect shown.shows("USB Boot Startup hidden")
  expect shown.shows("travel/settings.txt") and shown.shows("2 of 2")
}

fn labels(world: World, entry: Int) -> List<Text> {
  numbers(0, model_count - 1).map(model => world.label(entry, model))
}

fn entry_row(world: World, entry: Int) -> Text {
  "{world.title_and_menus(entry)} {labels(world, entry).join(" ")}"
}

test "d lists just the entries that differ in the plain model" (world: World) {
  var shown = screen.start(world.loaded(), (100, 24))
  shown.press("{each("", "\t")}d")
  differing = numbers(0, entry_count - 1).filter(entry => Set.of(labels(world, entry)).size > 1)
  expect shown.lines().filter(line => line.starts_with("E") and line[1].is_digit())
    == differing.map(entry => entry_row(world, entry))
  expect shown.shows("Every entry has the same visibility") == differing.is_empty()
}

// Each deciding value is in ‹ and ›.
fn setting_row(world: World, entry: Int, which: Int) -> Text {
  values = numbers(0, model_count - 1).map(model => value_text(which, world.saved(model)[which]))
  cells = List.filled_by(model_count, model => {
    is_deciding = world.responsible_settings(entry, world.saved(model)).has(which)
    if is_deciding { "‹{values[model]}›" } else { copy values[model] }
  })

  "{if Set.of(values).size > 1 { "* " } else { "" }}s{which} {cells.join(" ")}"
}

test "a comparison has the plain model's values, stars and underlining" (
  world: World,
  entry: EntryNumber,
) {
  var shown = screen.start(world.loaded(), (100, 24))
  shown.press("/E{entry}\rc")
  expect shown.lines().has(entry_row(world, entry))

  conditions = world.rules_around(entry).map(rule => world.written(rule.formula)).join(" ")
  read = numbers(0, setting_count - 1).filter(which => conditions.contains("s{which}"))
  rows = shown.marked_lines().filter(line => not line.starts_with("s steps"))
  expect rows.filter(line => line.trim_prefix("* ").starts_with("s")).sorted()
    == read.map(which => setting_row(world, entry, which)).sorted()
}
