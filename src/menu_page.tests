import ./plain_model { EntryNumber, World, entry_count, model_count, numbers, value_text }
import ./routes { to_startup }
import ./screen { after, down, escape }

test "a menu has just what the model would show" {
  office = after(to_startup)
  expect office.shows("USB Boot [on] Network Boot >") and not office.shows("hidden entr")
  expect office.shows("Boot Mode [uefi] grayed out")

  travel = after("{to_startup}\t")
  expect not travel.shows("USB Boot") and not travel.shows("Network Boot")
  expect travel.shows("2 hidden entries left out")
}

test "an entry that a missing value might hide is listed as that" {
  prototype = after("{to_startup}\t\t")
  expect prototype.shows("Fast Boot [?]") and prototype.shows("USB Boot [on] may be hidden")
}

test "h lists the hidden entries too" {
  expect after("{to_startup}\th").shows("USB Boot [on] hidden Network Boot > hidden")
  expect not after("{to_startup}\thh").shows("USB Boot")
}

test "a menu says so if the model that's switched to hides it" {
  travel = after("{to_startup}{down.repeat(4)}\r\t")
  expect travel.shows("This menu is hidden on travel-13. 3 hidden entries left out")
}

test "Esc comes back to the row that was opened" {
  expect after("{to_startup}{down}{escape}").highlighted() == ["Startup >"]
}

fn expected_row(world: World, entry: Int, model: Int) -> Text {
  var row = "E{entry}"
  if world.is_menu(entry) { row.add(" >") }
  if world.is_option(entry) { row.add(" [{value_text(entry, world.saved(model)[entry])}]") }
  if world.label(entry, model) != "shown" { row.add(" {world.label(entry, model)}") }
  row
}

test "a menu has the plain model's entries, on each model in turn" (
  world: World,
  entry: EntryNumber,
) {
  menus_of = numbers(0, entry_count - 1).map(at => world.trail(at).filter(menu => menu != at))
  siblings = numbers(0, entry_count - 1).filter(at => menus_of[at] == menus_of[entry])
  var shown = screen.start(world.loaded())
  shown.press("/E{entry}\rm")
  expect shown.highlighted() == [expected_row(world, entry, 0)]

  // Goes around the models twice, with the hidden entries listed and without.
  var lists_hidden = world.label(entry, 0) == "hidden"
  for step in 0..2 * model_count {
    model = step % model_count
    listed = siblings.filter(at => lists_hidden or world.label(at, model) != "hidden")
    expect shown.lines().filter(line => line.starts_with("E"))
      == listed.map(at => expected_row(world, at, model))

    shown.press("\t")
    if model == model_count - 1 {
      shown.press("h")
      lists_hidden = not lists_hidden
    }
  }
}
