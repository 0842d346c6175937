import ./plain_model { EntryNumber, PlainRule, Saved, World, model_count, predicate, value_text }
import ./routes { to_http_boot, to_usb_boot }
import ./samples
import ./screen { Screen, after, down, escape, home, page_down, page_up }

// Returns the runs of text in reverse video, apart from the selected row.
fn marked(shown: Screen) -> List<Text> {
  shown.frame.runs()
    .flat_map(row => row.filter(run => run.style.reverse and run.text.trim().size > 0))
    .map(run => copy run.text)
    .filter(text => ["==", "!=", "<"].any(sign => text.contains(sign)))
}

test "the deciding parts are highlighted, and no others" {
  travel = after("{to_usb_boot}\t")
  expect travel.shows(
    "Its own, line 23: true hide if fast_boot == on and (boot_delay < 3 or admin_password == set)"
  )
  expect travel.shows("with fast_boot = on, boot_delay = 2, admin_password = unset")
  expect marked(travel) == ["fast_boot == on", "boot_delay < 3"]
}

test "a missing value is highlighted if it leaves the condition unknown" {
  prototype = after("{to_usb_boot}\t\t")
  expect prototype.shows("line 23: unknown") and prototype.shows("fast_boot = ?")
  expect marked(prototype) == ["fast_boot == on"]
}

test "an option in a hidden menu names it, and shows its condition" {
  travel = after("{to_http_boot}\t")
  expect travel.shows(`because it's inside the menu "Network Boot", which is hidden.`)
  expect travel.shows(`Of the menu "Network Boot", line 25: true`)
    and travel.shows("Its own, line 30: false")
  expect marked(travel) == ["network_stack == off"]
}

test "e explains a menu without entering it" {
  expect after("{down}\r{down.repeat(4)}e\t")
    .shows("Startup > Network Boot It is hidden on travel-13")
  expect after("{to_usb_boot}{escape}").highlighted() == ["USB Boot [on]"]
}

test "the rule that's responsible comes first, and the rest scroll into view" {
  menus = "action \"A\"\n" + "  hide if false\n".repeat(30) + "  hide if true"
  var shown = screen.of_one_model(menus)
  shown.press("h\r")
  expect shown.shows("line 32: true") and not shown.shows("line 31:")
  shown.press(page_down.repeat(20))
  expect shown.shows("line 31: false")
  shown.press(page_up.repeat(20))
  expect shown.shows("line 32: true")
}

test "the rule that's responsible is in view, however far the last page was scrolled" {
  menus = "fact f \"F\": a, b\nmenu \"M\"\n  hide if f == b\n"
    + "  gray if false\n".repeat(30)
    + "  action \"Thing\""
  var shown = screen.of_models(menus, [("a", "f = a"), ("b", "f = b")])
  shown.press("/thing\r{page_down}\t")
  expect shown.shows("line 3: true hide if f == b")

  shown.press("{page_down}{down}\r")
  expect shown.shows("Its own, line 3: true hide if f == b")
}

test "the fixes are listed, and each leads to its setting" {
  var travel = after("{to_usb_boot}\t")
  expect travel.shows("2 single setting changes would reveal it.")
  expect travel.shows(
    "Fix Set fast_boot to off to reveal it. Fix Set boot_delay to 3 to reveal it."
  )
  travel.press("{down.repeat(3)}\r")
  expect travel.shows("Boot Menu Delay (boot_delay)")
}

test "it says so if there's no fix" {
  expect after("{to_http_boot}\t\t").shows("No single setting change is sure to reveal it.")
  expect not after(to_http_boot).shows("single setting change")
}

test "a fix warns of what may get in its way" {
  menus = """
    option a "A": off, on
      hide if a == off and v == off
      gray if a == on
    variable v "V": off, on
    """
  var shown = screen.of_one_model(menus, "a = off\nv = off")
  shown.press("h\r")
  expect shown.shows("Set a to on to reveal it, though it is grayed out (a: its option is hidden).")
  expect shown.shows("Set v to on to reveal it (v: in no menu).")
}

test "a long list of fixes scrolls with the selection" {
  choices = List.filled_by(50, at => "c{at}").join(", ")
  menus = "option a \"A\": {choices}\n  hide if a == c0"
  var shown = screen.of_one_model(menus, "a = c0")
  shown.press("h\r{down.repeat(60)}")
  expect shown.shows("Set a to c49") and shown.shows("hide if a == c0")
}

test "scrolling skips no line on a short screen" {
  var short = screen.start(samples.laptops(), (80, 13))
  short.press("\t/http\r")
  var seen = ""
  for _ in 0..6 {
    seen.add(short.frame.text())
    short.press(page_down)
  }

  for line in [
    "line 25", "hide if lan", "with lan", "line 30", "hide if boot_mode", "with boot_mode",
  ] {
    expect seen.contains(line)
  }
}

test "a highlight survives wrapping, at any width" {
  var narrow = screen.start(samples.laptops(), (each(24..80), 60))
  narrow.press("\t/usb\r")
  lines = narrow.marked_lines()
  rule = lines[..lines.find_where(line => line.starts_with("with")) else panic("no values")]
  expect rule.join("")
    .replace(" ", "")
    .replace("»«", "")
    .ends_with("hideif«fast_boot==on»and(«boot_delay<3»oradmin_password==set)")
}

// The rest of this file compares the page with the plain model.

// Opens an entry on a screen that's large enough for nothing to wrap or scroll.
fn page_of(world: World, entry: Int) -> Screen {
  longest = world.description().lines().map(line => line.size).max() else 0
  var shown = screen.start(world.loaded(), (max(longest + 10, 300), 100))
  shown.press("/E{entry}\r")
  shown
}

fn responsible_menus(world: World, entry: Int, saved: Saved) -> List<Int> {
  if world.visibility(entry, saved) == "shown" { return [] }
  world.trail(entry)
    .filter(menu => menu != entry and world.blamed(entry, saved).any(rule => rule.owner == menu))
}

fn expected_sentence(world: World, entry: Int, model: Int) -> Text {
  saved = world.saved(model)
  state = predicate(world.visibility(entry, saved))
  if state == "is shown" {
    has_rules = not world.rules_around(entry).is_empty()
    return "It is shown on m{model}, {if has_rules { "since no condition holds" } else { "and has no conditions" }}."
  }

  var reasons = responsible_menus(world, entry, saved)
    .map(menu => "it's inside the menu \"E{menu}\", which {state}")
  if world.blamed(entry, saved).any(rule => rule.owner == entry) {
    reasons.push(
      "its own condition {if state.starts_with("may") { "is unknown" } else { "holds" }}"
    )
  }

  "It {state} on m{model}, because {reasons.join(", and ")}."
}

// Returns a rule's heading, and then the rule with its marks.
fn expected_rule(
  world: World,
  entry: Int,
  saved: Saved,
  rule: PlainRule,
  is_blamed: Bool,
) -> List<Text> {
  whose = if rule.owner == entry { "Its own" } else { "Of the menu \"E{rule.owner}\"" }
  truth = ["false", "unknown", "true"][world.score(rule.formula, saved)]
  text = "{rule.effect} if {world.written(rule.formula, saved)}"
  [
    "{whose}, line {rule.line}: {truth}",
    if is_blamed { text } else { text.replace("«", "‹").replace("»", "›") },
  ]
}

test "the sentence and the highlights are the plain model's, on each model in turn" (
  world: World,
  entry: EntryNumber,
) {
  var shown = page_of(world, entry)
  for model in 0..model_count {
    expect shown.lines()[2] == expected_sentence(world, entry, model)

    saved = world.saved(model)
    blamed = world.blamed(entry, saved)
    others = world.rules_around(entry).filter(rule => not blamed.has(rule))
    rules = shown.marked_lines().filter(
      line => ["Its own", "Of the", "hide if", "gray if"].any(start => line.starts_with(start))
    )
    expect rules
      == blamed.flat_map(rule => expected_rule(world, entry, saved, rule, true))
        + others.flat_map(rule => expected_rule(world, entry, saved, rule, false))
    shown.press("\t")
  }
}

// Returns each row under "Causes and fixes", with the first line of the page that it should open.
fn expected_links(world: World, entry: Int, saved: Saved) -> List<(Text, Text)> {
  settings = world.responsible_settings(entry, saved).map(
    which => (
      "Setting s{which} = {value_text(which, saved[which])} ({world.whereabouts(which, saved)})",
      world.heading(which),
    )
  )
  menus = responsible_menus(world, entry, saved)
    .map(menu => ("Menu {world.path(menu)}", world.path(menu)))
  goal = if world.visibility(entry, saved).contains("hidden") { "reveal" } else { "enable" }
  fixes = world.fixes(entry, saved).map(fix => {
    warning = if fix.outcome == "shown" { "" } else { ", though it {predicate(fix.outcome)}" }
    is_in_reach = world.is_option(fix.which) and world.visibility(fix.which, saved) == "shown"
    note = if is_in_reach { "" } else { " (s{fix.which}: {world.whereabouts(fix.which, saved)})" }
    (
      "Fix Set s{fix.which} to {value_text(fix.which, fix.value)} to {goal} it{warning}{note}.",
      world.heading(fix.which),
    )
  })

  settings + menus + fixes
}

test "the causes and fixes are the plain model's, and each opens its page" (
  world: World,
  entry: EntryNumber,
) {
  var shown = page_of(world, entry)
  for model in 0..model_count {
    rows = shown.lines()
      .filter(line => ["Setting ", "Menu ", "Fix "].any(start => line.starts_with(start)))
    var links = List<(Text, Text)>()
    shown.press(home)
    for row in rows {
      shown.press("\r")
      links.push((row, shown.lines()[1]))
      shown.press(escape)
      shown.press(down)
    }

    expect links.sorted() == expected_links(world, entry, world.saved(model)).sorted()
    shown.press("\t")
  }
}
