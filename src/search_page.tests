import ./routes { to_delay_fix }
import ./screen { after, down, escape }

test "hidden options are found, and marked" {
  travel = after("\t/pxe")
  expect travel.shows(
    "PXE Boot Startup > Network Boot hidden PXE Retries Startup > Network Boot hidden"
  )
  expect travel.shows("2 matches")
  expect after("/pxe\t").lines() == travel.lines()
}

test "Enter explains the selected match, and Esc comes back to it" {
  var travel = after("\t/pxe{down}\r")
  expect travel.shows("Startup > Network Boot > PXE Retries It is hidden on travel-13")
  travel.press(escape)
  expect travel.highlighted() == ["PXE Retries Startup > Network Boot hidden"]
  travel.press(" boot i")
  expect travel.shows("pxe boot i") and travel.shows("1 match")
}

test "a menu that's found is explained, and a fact opens its page" {
  expect after("/memory tuning\r").shows("Advanced > Memory Tuning It is hidden on office-14")
  expect after("/wired\r").shows("On office-14 it's fitted")
}

test "letters that are keys elsewhere are typed into the query" {
  shown = after("/qmhe/\r")
  expect shown.shows("qmhe/") and shown.shows("0 matches") and not shown.session.has_quit()
}

test "the keys for steps and trials are typed too, and try and undo nothing" {
  word = each("startup", "network")
  shown = after("{to_delay_fix}t/{word}")
  expect shown.app.page == :search(word) and shown.fleet.models[1].trials.size == 1
  expect not shown.shows("u undo") and not shown.shows("w what changed")
}

test "a query that's pasted from a report finds its option, whichever spaces it has" {
  expect after("/USB{each("\u{a0}", "\u{202f}", "\u{3000}")}Boot").shows("1 match")
}

test "an accent matches whether it's stored as one character or two" {
  spellings = ["\u{c9}cran", "E\u{301}cran"]
  var shown = screen.of_one_model("action \"{each(spellings)}\"")
  shown.press("/{each(spellings)}")
  expect shown.shows("1 match")
}

// A plain model of the search. No spelling is part of another word, so the model compares words
// and never looks at text. Only the first three can be in a name.
table Word | written: Str | capitals: Str | piece: Str {
  boot     | "Boot"       | "BOOT"        | "oo"
  usb      | "USB"        | "USB"         | "us"
  delay    | "delay"      | "DELAY"       | "lay"
  screen   | "Écran"      | "ÉCRAN"       | "éc"
  size     | "Größe"      | "GRÖSSE"      | "öß"
}

type Spelling = written | capitals | piece
type Query = List<(Word, Spelling)> where it.size <= 3
type NameWord = Int where 0 <= it <= 2

table Guard | rule: Str {
  plain     | "hide if false"
  hidden    | "hide if true"
  unknown   | "hide if x == 0"
  grayed    | "gray if true"
}

// It's in the latest menu if `is_inside`, or else at the top level.
data Line { is_inside: Bool, title: [Word; 2], help: Word?, sort: Sort, guard: Guard }
type Sort = option(NameWord) | menu | action

fn Line.own_words(self) -> List<Word> {
  if @sort is :option(name) { [@title[0], @title[1], Word.all[name]] } else { copy @title[..] }
}

// Returns the positions of the menus around a line.
fn menus_around(lines: [Line], at: Size) -> List<Size> {
  if at == 0 or not lines[at].is_inside { return [] }
  menus_around(lines, at - 1) + if lines[at - 1].sort == :menu { [at - 1] } else { [] }
}

// Line n's title starts with Tn.
fn description_of(lines: [Line], fact_title: Word) -> Text {
  var text = "fact x \"T9 {fact_title.written}\": 0..1\n"
  for at, line in lines {
    indent = " ".repeat(menus_around(lines, at).size)
    title = "\"T{at} {line.title[0].written} {line.title[1].written}\""
    text.add(match line.sort {
      :option(name) => "{indent}option n{at}_{Word.all[name].written} {title}: 0..1\n"
      :menu => "{indent}menu {title}\n"
      :action => "{indent}action {title}\n"
    })

    text.add("{indent} {line.guard.rule}\n")
    if line.help is some(word) { text.add("{indent} help \"{word.written}\"\n") }
  }

  text
}

fn expected_matches(lines: [Line], fact_title: Word, wanted: [Word]) -> List<Text> {
  var direct = List<Text>(), indirect = List<Text>()
  for at, line in lines {
    var words = line.own_words()
    is_direct = wanted.all(word => words.has(word))
    if line.help is some(word) { words.push(word) }
    for menu in menus_around(lines, at) { words.extend(lines[menu].title) }

    if is_direct {
      direct.push("T{at}")
    } else if wanted.all(word => words.has(word)) {
      indirect.push("T{at}")
    }
  }

  if wanted.all(word => word == fact_title) { indirect.push("T9") }
  direct + indirect
}

test "a search lists just what has every word, hidden or not, best first" (
  lines: [Line; 6],
  fact_title: Word,
  query: Query,
) {
  typed = query.map(((word, spelling)) => match spelling {
    :written => copy word.written
    :capitals => copy word.capitals
    :piece => copy word.piece
  })

  var shown = screen.of_one_model(description_of(lines, fact_title))
  shown.press("/{typed.join(" ")}")
  expect shown.lines()
      .filter(line => line.starts_with("T") and line[1].is_digit())
      .map(line => copy line[..2])
    == expected_matches(lines, fact_title, query.map(((word, _)) => word))
}
