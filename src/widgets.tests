// Text that's too long for its place can still be read.
import ./samples
import ./screen { Screen, down }

const root_ports = """
  variable lock "Lock": off, on
  menu "Chipset"
    menu "PCH-IO Configuration"
      menu "PCI Express Configuration"
        menu "PCI Express Root Port Settings 1"
          option aspm1 "ASPM Support": off, on
            hide if lock == on
        menu "PCI Express Root Port Settings 2"
          option aspm2 "ASPM Support": off, on
            hide if lock == on
  """

fn among_root_ports(keys: Str) -> Screen {
  var shown = screen.start(samples.fleet_of(root_ports, [("a", "lock = on"), ("b", "lock = off")]))
  shown.press(keys)
  shown
}

test "two options with one title are told apart by their menus, however deep" {
  (start, end) = each(("/aspm", ""), ("d", ""), ("d", "c"), ("d", "m"), ("/lock\r", ""))
  expect among_root_ports("{start}{end}").shows("Settings 1")
  expect among_root_ports("{start}{down}{end}").shows("Settings 2")
}

test "two values that start alike are told apart in a comparison" {
  menus = """
    option sata "SATA Mode": rst_premium_with_optane, rst_premium_without_optane
    action "Rebuild"
      hide if sata == rst_premium_with_optane
    """
  saved = [("a", "sata = rst_premium_with_optane"), ("b", "sata = rst_premium_without_optane")]
  var shown = screen.start(samples.fleet_of(menus, saved))
  shown.press("dc{down}")
  expect shown.shows("th_optane") and shown.shows("thout_optane")
}
