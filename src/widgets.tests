// Text that's too long for its place can still be read.
import ./fleet { Fleet }
import ./samples
import ./screen { Screen, down, up }

const root_ports = """
  variable lock "Lock": off, on
  menu "Chipset"
    menu "PCH-IO Configuration"
      menu "PCI Express Configuration"
        menu "PCI Express Root Port Settings 1"
          option aspm1 "ASPM Support": off, on
            hide if lock == on
        menu "PCI Express Root Port Settings 2"
          option aspm2 "ASPM Support": off, on
            hide if lock == on
  """

fn among_root_ports(keys: Str) -> Screen {
  var shown = screen.of_models(root_ports, [("a", "lock = on"), ("b", "lock = off")])
  shown.press(keys)
  shown
}

test "two options with one title are told apart by their menus, however deep" {
  (start, end) = each(("/aspm", ""), ("d", ""), ("d", "c"), ("d", "m"), ("/lock\r", ""))
  expect among_root_ports("{start}{end}").shows("Settings 1")
  expect among_root_ports("{start}{down}{end}").shows("Settings 2")
}

test "an explanation says which option it's about, however deep" {
  expect among_root_ports("/aspm{down}\r").shows("Root Port Settings 2 > ASPM Support")
}

test "a long help text can be read to its end, and doesn't crowd out the conditions" {
  menus = "action \"Thing\"\n help \"{"Some help. ".repeat(50)}The end.\"\n hide if true"
  var shown = screen.of_one_model(menus, size: (80, each(12, 24)))
  shown.press("/thing\r")
  expect shown.shows("hide if true")
  expect shown.scroll_through().contains("The end.")
}

test "a setting's page has all of its choices, and its value on each of 30 models" {
  choices = List.filled_by(30, at => "choice{at}")
  names = List.filled_by(30, at => "notebook-gen{at}")
  saved = choices.map(choice => "v = {choice}")
  menus = "variable v \"Variable\": {choices.join(", ")}\naction \"A\""
  models = List.filled_by(30, at => (names[at][..], saved[at][..]))
  var shown = screen.of_models(menus, models)
  shown.press("/variable\r")
  seen = shown.scroll_through()
  expect seen.contains("choice28, choice29") and seen.contains("notebook-gen29 choice29")
}

test "two values that start alike are told apart in a comparison" {
  menus = """
    option sata "SATA Mode": rst_premium_with_optane, rst_premium_without_optane
    action "Rebuild"
      hide if sata == rst_premium_with_optane
    """
  saved = [("a", "sata = rst_premium_with_optane"), ("b", "sata = rst_premium_without_optane")]
  var shown = screen.of_models(menus, saved)
  shown.press("dc{down}")
  expect shown.shows("th_optane") and shown.shows("thout_optane")
}

test "a selected row that wraps is wholly in view, even at the foot of a list" {
  menus = List.filled_by(30, at => "action \"{"long ".repeat(20)}end{at}.\"").join("\n")
  var shown = screen.of_one_model(menus)
  shown.press(each("", "/"))
  for row in 0..30 {
    expect shown.shows("end{row}.")
    shown.press(down)
  }

  for row in reverse 0..30 {
    expect shown.shows("end{row}.")
    shown.press(up)
  }
}

test "a menu's title is whole, whether or not it just fits the border" {
  title = "{"a".repeat(each(60..77))} end"
  var shown = screen.of_one_model("menu \"{title}\"")
  shown.press("\r")
  expect shown.shows("a end")
}

// The rest of this file draws texts of any length, in which no word comes twice.

type Length = Int where 1 <= it <= 6
type Columns = Int where 60 <= it <= 100

data Lengths { depth: Length, title: Length, value: Length, help: Length, model_name: Length }

fn phrase(tag: Str, length: Int) -> Text { List.filled_by(length, at => "W{tag}{at}").join(" ") }

// One option at the bottom of a chain of menus. One model hides them all, and the other none.
fn Lengths.fleet(self) -> Fleet {
  (hiding, showing) = ("hiding".repeat(@value), "showing".repeat(@value))
  setting = "lock".repeat(2 * @value)
  var menus = "variable {setting} \"{phrase("v", 3 * @title)}\": {hiding}, {showing}\n"
  for level in 0..@depth {
    indent = " ".repeat(level)
    menus.add("{indent}menu \"{phrase("m{level}_", @title)}\"\n")
    menus.add("{indent} hide if {setting} == {hiding}\n")
  }

  menus.add("{" ".repeat(@depth)}option deep \"{phrase("o", 3 * @title)}\": {showing}\n")
  menus.add("{" ".repeat(@depth)} help \"{phrase("h", 20 * @help)}\"\n")
  (on_a, on_b) = ("{setting} = {hiding}\ndeep = {showing}", "{setting} = {showing}")
  (a, b) = (phrase("a", 4 * @model_name), phrase("b", 4 * @model_name))
  samples.fleet_of(menus, [(a, on_a), (b, on_b)])
}

fn words_in(text: Str) -> List<Text> {
  text.split_in(ascii_set(" \",.[]")).filter_map(word => {
    if word.starts_with("W") { copy word } else { none }
  })
}

// Selects each row in turn, scrolls to the end, and returns the words that came into view.
fn Screen.read_through(edit self) -> Set<Text> {
  var seen = Set<Text>()
  for _ in 0..max(@app.links.size, 1) {
    expect not @highlighted().join("").contains("…")
    seen.extend(words_in(@lines().join(" ")))
    @press(down)
  }

  seen.extend(words_in(@scroll_through()))
  seen
}

test "all that a page has on a vast screen can be read on a small one" (
  lengths: Lengths,
  columns: Columns,
) {
  fleet = lengths.fleet()
  for keys in [
    "/lock\rt?\rw", "/deep", "/lock", "/deep\r", "/lock\r", "/deep\rm", "/deep\rc", "d", "/deep\rs",
  ] {
    var vast = screen.start(fleet, (800, 40)), seen = Set<Text>()
    vast.press(keys)
    for model in 0..fleet.models.size {
      var small = screen.start(fleet, (columns, 24))
      small.press(keys + "\t".repeat(model))
      seen.add_all(small.read_through())
    }

    expect words_in(vast.scroll_through()).filter(word => not seen.has(word)) == []
  }
}
