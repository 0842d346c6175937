import ./fleet { Fleet }
import ./samples

fn summary_of(fleet: Fleet, model: Size, title: Str) -> Text {
  summary(fleet.setup, samples.entry_titled(fleet, title), fleet.models[model])
}

fn blamed(fleet: Fleet, model: Size, title: Str) -> List<Text> {
  responsible_settings(fleet.setup, samples.entry_titled(fleet, title), fleet.models[model])
    .map(id => copy fleet.setup.settings[id].name)
}

test "each visibility has its sentence" {
  (model, title, sentence) = each(
    (0, "Language", "It is shown on office-14, and has no conditions."),
    (0, "USB Boot", "It is shown on office-14, since no condition holds."),
    (1, "USB Boot", "It is hidden on travel-13, because its own condition holds."),
    (1, "Show Logo", "It is grayed out on travel-13, because its own condition holds."),
    (2, "Show Logo", "It may be grayed out on prototype, because its own condition is unknown."),
    (
      2,
      "Chip State",
      `It may be hidden on prototype, because it's inside the menu "Security Chip", which may be hidden.`,
    ),
  )
  expect summary_of(samples.laptops(), model, title) == sentence
}

test "the menu that's named is the one with the condition, however far out" {
  menus = """
    menu "Outer"
      hide if true
      hide if true
      menu "Inner"
        action "A"
          hide if true
    """
  expect summary_of(samples.one_model(menus), 0, "A")
    == `It is hidden on x, because it's inside the menu "Outer", which is hidden, and its own condition holds.`
}

test "only the settings in the deciding parts are responsible" {
  expect blamed(samples.laptops(), 1, "USB Boot") == ["fast_boot", "boot_delay"]
  expect blamed(samples.laptops(), 1, "HTTP Boot") == ["network_stack"]
  expect blamed(samples.laptops(), 2, "USB Boot") == ["fast_boot"]
  expect blamed(samples.laptops(), 0, "Debug Port").is_empty()
}

test "of two settings that are compared, the missing one is responsible" {
  fleet = samples.one_model(samples.menus, "charge_start = 75")
  expect blamed(fleet, 0, "Calibrate Battery") == ["charge_stop"]
}
