import ./samples
import ./screen { Screen, after, down, escape }

// These open an option on office-14.
const usb_boot = "{down}\r{down.repeat(3)}\r"
const http_boot = "{down}\r{down.repeat(4)}\r{down}{down}\r"

// Returns the runs of text in reverse video, apart from the selected row.
fn marked(shown: Screen) -> List<Text> {
  shown.frame.runs()
    .flat_map(row => row.filter(run => run.style.reverse and run.text.trim().size > 0))
    .map(run => copy run.text)
    .filter(text => ["==", "!=", "<"].any(sign => text.contains(sign)))
}

test "the deciding parts are highlighted, and no others" {
  travel = after("{usb_boot}\t")
  expect travel.shows(
    "Its own, line 23: true hide if fast_boot == on and (boot_delay < 3 or admin_password == set)"
  )
  expect travel.shows("with fast_boot = on, boot_delay = 2, admin_password = unset")
  expect marked(travel) == ["fast_boot == on", "boot_delay < 3"]
}

test "a missing value is highlighted if it leaves the condition unknown" {
  prototype = after("{usb_boot}\t\t")
  expect prototype.shows("line 23: unknown") and prototype.shows("fast_boot = ?")
  expect marked(prototype) == ["fast_boot == on"]
}

test "an option in a hidden menu names it, and shows its condition" {
  travel = after("{http_boot}\t")
  expect travel.shows(`because it's inside the menu "Network Boot", which is hidden.`)
  expect travel.shows(`Of the menu "Network Boot", line 25: true`)
    and travel.shows("Its own, line 30: false")
  expect marked(travel) == ["network_stack == off"]
}

test "e explains a menu without entering it" {
  expect after("{down}\r{down.repeat(4)}e\t")
    .shows("Startup > Network Boot It is hidden on travel-13")
  expect after("{usb_boot}{escape}").highlighted() == ["USB Boot [on]"]
}

test "the rule that's responsible comes first, and the rest scroll into view" {
  menus = "action \"A\"\n" + "  hide if false\n".repeat(30) + "  hide if true"
  var shown = screen.start(samples.fleet_of(menus, [("x", "")]))
  shown.press("h\r")
  expect shown.shows("line 32: true") and not shown.shows("line 31:")
  shown.press("\x1b[6~".repeat(20))
  expect shown.shows("line 31: false")
}

test "the fixes are listed, and each leads to its setting" {
  var travel = after("{usb_boot}\t")
  expect travel.shows("2 single setting changes would reveal it.")
  expect travel.shows(
    "Fix Set fast_boot to off to reveal it. Fix Set boot_delay to 3 to reveal it."
  )
  travel.press("{down.repeat(3)}\r")
  expect travel.shows("Boot Menu Delay (boot_delay)")
}

test "it says so if there's no fix" {
  expect after("{http_boot}\t\t").shows("No single setting change is sure to reveal it.")
  expect not after(http_boot).shows("single setting change")
}

test "a fix warns of what may get in its way" {
  menus = """
    option a "A": off, on
      hide if a == off and v == off
      gray if a == on
    variable v "V": off, on
    """
  var shown = screen.start(samples.fleet_of(menus, [("x", "a = off\nv = off")]))
  shown.press("h\r")
  expect shown.shows("Set a to on to reveal it, though it is grayed out (a: its option is hidden).")
  expect shown.shows("Set v to on to reveal it (v: in no menu).")
}

test "a long list of fixes scrolls with the selection" {
  choices = List.filled_by(50, at => "c{at}").join(", ")
  menus = "option a \"A\": {choices}\n  hide if a == c0"
  var shown = screen.start(samples.fleet_of(menus, [("x", "a = c0")]))
  shown.press("h\r{down.repeat(60)}")
  expect shown.shows("Set a to c49") and shown.shows("hide if a == c0")
}

test "scrolling skips no line on a short screen" {
  var short = screen.start(samples.laptops(), (80, 13))
  short.press("\t/http\r")
  var seen = ""
  for _ in 0..6 {
    seen.add(short.frame.text())
    short.press("\x1b[6~")
  }

  for line in [
    "line 25", "hide if lan", "with lan", "line 30", "hide if boot_mode", "with boot_mode",
  ] {
    expect seen.contains(line)
  }
}
