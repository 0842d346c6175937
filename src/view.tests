import random
import system { FakeDisk }
import ./routes { to_delay_fix }
import ./samples
import ./screen { after, backspace, down, end, escape, left, page_down, right, shift_tab, up }

test "Tab and the arrows go around the models" {
  expect after(each("", "\t\t\t", "\t{left}")).shows("Model: [office-14] travel-13 prototype")
  expect after(each("\t", right)).shows("Model: office-14 [travel-13] prototype")
  expect after(each("\t\t", left, shift_tab)).shows("Model: office-14 travel-13 [prototype]")
}

test "only the chosen model is named if the rest don't fit" {
  var narrow = screen.start(samples.laptops(), (44, 10))
  narrow.press("\t")
  expect narrow.shows("Model: [travel-13] 2 of 3")
}

test "the selection stays on its entry when rows above it come and go" {
  menus = "fact f \"F\": a, b\naction \"One\"\n  hide if f == b\naction \"Two\"\naction \"Three\""
  var shown = screen.of_models(menus, [("a", "f = a"), ("b", "f = b")])
  shown.press("{down}\t")
  expect shown.highlighted() == ["Two"]
}

const common_keys: List<Text> = [
  "\r",
  "\t",
  down,
  down,
  up,
  escape,
  backspace,
  "e",
  "h",
  "/",
  "m",
  "c",
  "d",
  "o",
  "t",
  "u",
  "v",
  "w",
  "x",
  "s",
  "?",
  end,
  page_down,
]

test "no keys cause a panic or a stray selection, at any size" (
  choices: [u8; 24],
  columns: u8,
  rows: u8,
) with Fs, Disk, FileInfo, FileControl = FakeDisk.new() {
  var shown = screen.start(samples.laptops(), (columns % 100, rows % 30))
  for choice in choices {
    shown.press(common_keys[choice % common_keys.size])
    expect shown.app.links.is_empty() or shown.app.selected_link() is not none
  }
}

const moves: List<Text> = ["\r", "\t", down, escape, "e", "m", "c", "d", "s", end]

// A list scrolls to its selection, so only a page whose first row is selected is compared.
test "how the last page was scrolled never shows on the next, or on the next model" {
  size = (60, 12)
  var shown = screen.start(samples.laptops(), size)
  shown.press(each("/http\r", "\t/pxe ret\r", "d"))
  for move in [each(moves), each(moves)] {
    shown.press(page_down)
    before = (copy shown.app.page, shown.app.model)
    shown.press(move)
    if (shown.app.page, shown.app.model) == before or shown.app.selected != 0 { continue }

    expect shown.lines() == screen.resume(shown.fleet, shown.app, size).lines()
  }
}

test "t tries a fix, and u takes it back" {
  var shown = after(to_delay_fix)
  before = shown.lines()
  expect shown.lines().has("s steps v value t try w what changed x export")
    and not shown.shows("u undo")
    and not shown.shows("tried")

  shown.press("t")
  expect shown.shows("It is shown on travel-13")
    and shown.lines().has("s steps v value u undo w what changed x export")
  expect after("{to_delay_fix}td").shows("USB Boot Startup shown shown may be hidden")

  shown.press("u{end}")
  expect shown.lines() == before
}

test "t does nothing on a row that isn't a fix, and u nothing on a model with no trials" {
  expect after("\t/usb\rt").lines() == after("\t/usb\r").lines()
  expect not after("\t/usb\r").shows("t try")
  expect after("{to_delay_fix}t\tu{left}").lines() == after("{to_delay_fix}t").lines()
}

test "a fix that no tester could make can be tried" {
  shown = after("/memory tuning\r{down}t")
  expect shown.shows("Memory Tuning It is shown on office-14")
}

test "every page marks a tried model, whichever model is chosen" {
  keys_to_page = each("", "m", "c", "d", "s", "w", "/", "{down}\r", escape)
  expect after("{to_delay_fix}t{keys_to_page}").shows("office-14 [travel-13 (tried)] prototype")
  expect after("{to_delay_fix}t{keys_to_page}\t").shows("office-14 travel-13 (tried) [prototype]")
}

test "a tried model is marked even if the models' names don't fit" {
  var narrow = screen.start(samples.laptops(), (50, 24))
  narrow.press("{to_delay_fix}t")
  expect narrow.shows("Model: [travel-13 (tried)] 2 of 3") and not narrow.shows("other")
  narrow.press("\t")
  expect narrow.shows("Model: [prototype] 3 of 3") and narrow.shows("1 other tried: travel-13")
}

test "a table's mark is over the tried model's column" {
  lines = after("{to_delay_fix}t{each("c", "d")}").frame.text().lines().map(line => copy line)
  expect lines[2].find_bytes("(tried)") is some(column)
    and lines[3][column..].starts_with("travel-13")
}

test "a tried setting's page gives the saved value" {
  shown = after("{to_delay_fix}tc{down}{down}\r")
  expect shown.shows("On travel-13 it's 3") and shown.shows("The saved value is 2.")
  expect shown.shows("By model: office-14 2, travel-13 (tried) 3, prototype 2")
  expect not after("{to_delay_fix}tc{down}\r").shows("saved value")
}

test "an Alt key leaves the search and the question of t open" {
  search = after("/usb\x1bq boot")
  expect search.app.page == :search("usb boot") and search.shows("USB Boot Startup")

  delay = "\t/boot_delay\rvt"
  expect after("{delay}1\x1bq2\r").shows("On travel-13 it's 12")
  expect after("{delay}1{escape}").app.question is none
}

test "Alt-Esc is two presses of Esc" {
  expect after("\t/usb\rc\x1b{escape}").app.page == :search("usb")
}

test "Alt keys edit words as a shell does" {
  (typed, text) = each(
    ("usb boot\x1b\x7f", "usb "),
    ("usb boot\x1bbre", "usb reboot"),
    ("usb boot\x01\x1bf3", "usb3 boot"),
    ("usb boot\x01\x1bd", " boot"),
    ("usb boot\x1b[1;3Dre\x1b[1;3Cs", "usb reboots"),
  )
  expect after("/{typed}").app.page == :search(text)
  expect after("x{typed}").app.question?.typed == text
}

// Returns what a terminal sends for each key but Esc, with or without Shift and Ctrl.
fn plain_keys() -> List<Text> {
  List.filled_by(128, code => "{Char(u8(code))}").filter(key => key != "\x1b")
    + ["é", shift_tab, "\x1bOP"]
    + "ABCDFH".chars.map(letter => "\x1b[{letter}")
    + "2356".chars.map(digit => "\x1b[{digit}~")
}

// The same with Alt, which has a second form for the keys that move.
fn alt_keys() -> List<Text> {
  plain_keys().map(key => "\x1b{key}")
    + "ABCDFH".chars.map(letter => "\x1b[1;3{letter}")
    + "2356".chars.map(digit => "\x1b[{digit};3~")
}

test "no Alt key does anything on any page, or in a search or a question with no text" {
  page = each("", "m", "mh", "v", "c", "d", "w", "/", "vt", "x", "/boot mode\rs", "/pxe ret\r")
  var shown = screen.start(samples.laptops(), (80, 14))
  shown.press("{to_delay_fix}t{page}{down}")
  shown.app.notice = "A notice"
  shown.press("")
  before = shown.marked_lines()
  for key in alt_keys() {
    shown.press(key)
    expect (key, shown.marked_lines(), shown.session.has_quit()) == (key, before, false)
  }
}

test "nothing that's typed into a question or the search is a command, until Enter or Esc" (
  seed: u64,
) with Fs, Disk, FileInfo, FileControl = FakeDisk.new() {
  run_as_written()
  var rng = random.new(seed)

  // Ctrl-C quits from anywhere.
  others = plain_keys().filter(key => key is not "\r" | "\x03") + alt_keys()
  var shown = after("{to_delay_fix}t{each("/", "vt", "x")}")
  shown.session.resize((rng.below(100), rng.below(30)))
  (page, topic) = (copy shown.app.page, shown.app.question?.topic)
  trials = shown.fleet.models.map(model => copy model.trials)
  for _ in 0..16 {
    shown.press(others[rng.below(others.size)])
    expect shown.app.question?.topic == topic and not shown.session.has_quit()
    expect if page is :search(_) { shown.app.page is :search(_) } else { shown.app.page == page }
    expect shown.fleet.models.map(model => copy model.trials) == trials and Fs.files.is_empty()
  }
}
