import ./samples
import ./screen { after, down, left }

test "Tab and the arrows go around the models" {
  expect after(each("", "\t\t\t", "\t{left}")).shows("Model: [office-14] travel-13 prototype")
  expect after(each("\t", "\x1b[C")).shows("Model: office-14 [travel-13] prototype")
  expect after(each("\t\t", left, "\x1b[Z")).shows("Model: office-14 travel-13 [prototype]")
}

test "only the chosen model is named if the rest don't fit" {
  var narrow = screen.start(samples.laptops(), (44, 10))
  narrow.press("\t")
  expect narrow.shows("Model: [travel-13] 2 of 3")
}

test "the selection stays on its entry when rows above it come and go" {
  menus = "fact f \"F\": a, b\naction \"One\"\n  hide if f == b\naction \"Two\"\naction \"Three\""
  var shown = screen.start(samples.fleet_of(menus, [("a", "f = a"), ("b", "f = b")]))
  shown.press("{down}\t")
  expect shown.highlighted() == ["Two"]
}

const keys: List<Text> = [
  "\r",
  "\t",
  down,
  down,
  screen.up,
  screen.escape,
  "\x7f",
  "e",
  "h",
  "/",
  "m",
  "c",
  "d",
  "o",
  "\x1b[F",
  "\x1b[6~",
]

test "no keys cause a panic or a stray selection, at any size" (
  choices: [u8; 24],
  columns: u8,
  rows: u8,
) {
  var shown = screen.start(samples.laptops(), (columns % 100, rows % 30))
  for choice in choices {
    shown.press(keys[choice % keys.size])
    expect shown.app.links.is_empty() or shown.app.selected_link() is not none
  }
}

const moves: List<Text> = ["\r", "\t", down, screen.escape, "e", "m", "c", "d", "\x1b[F"]

// A list scrolls to its selection, so only a page whose first row is selected is compared.
test "how the last page was scrolled never shows on the next, or on the next model" {
  size = (60, 12)
  var shown = screen.start(samples.laptops(), size)
  shown.press(each("/http\r", "\t/pxe ret\r", "d"))
  for move in [each(moves), each(moves)] {
    shown.press("\x1b[6~")
    before = (copy shown.app.page, shown.app.model)
    shown.press(move)
    if (shown.app.page, shown.app.model) == before or shown.app.selected != 0 { continue }

    var fresh = screen.start(shown.fleet, size)
    fresh.app = shown.app
    fresh.press("")
    expect shown.lines() == fresh.lines()
  }
}
