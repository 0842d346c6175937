import system
import ./main { first_screen, give_models, loaded_fleet, run_and_quit }
import ./samples
import ./screen { escape }

with Env = main.env_with_examples(), Fs, Disk, FileInfo, FileControl = main.disk_with_examples()

fn give_empty_models(paths: [Text]) { give_models(paths.map(path => (path[..], ""))) }

// Loads a model from each path, and returns their names.
fn loaded_names(paths: [Text]) -> List<Text> {
  give_empty_models(paths)
  loaded_fleet().models.map(model => copy model.name)
}

test "a model is named after its file, or its path if two are alike" {
  run_as_written()
  expect loaded_names(["new/office.txt", "travel.txt", "old/office.txt"])
    == ["new/office.txt", "travel", "old/office.txt"]
}

test "a backup isn't given the name of the file that it's a backup of" {
  run_as_written()
  expect loaded_names(["travel.txt", "old/travel.txt", "travel.txt.bak"])
    == ["travel.txt", "old/travel.txt", "travel.txt.bak"]
}

const export_folder = "exports/2027-01/bios-1.21"

fn give_exports(travel: Str) {
  give_models([
    ("{export_folder}/office-14/settings.txt", samples.office),
    ("{export_folder}/travel-13/settings.txt", travel),
    ("{export_folder}/prototype/settings.txt", samples.prototype),
  ])
}

test "models that are kept one to a folder are compared side by side" {
  run_as_written()
  give_exports(samples.travel)
  var shown = first_screen()
  shown.press("/usb\rc")
  expect shown.shows("office-14 travel-13 prototype USB Boot Startup shown hidden may be hidden")
}

test "a mistake is reported with the whole path, however short the model's name" {
  run_as_written()
  give_exports("lan = maybe")
  outcome = run_and_quit()
  expect outcome.exit_code == 1
  expect outcome.errors == [
    "setup-options: {export_folder}/travel-13/settings.txt:1: `lan` has to be one of absent, fitted",
  ]
}

test "files with the same name lose the whole folders that they share" {
  run_as_written()
  expect loaded_names(["exports/v1/travel.txt", "exports/v2/travel.txt", "exports/v2/office.txt"])
    == ["v1/travel.txt", "v2/travel.txt", "office"]
  expect loaded_names(["lab/bios-1.2/s.txt", "lab/bios-1.21/s.txt"]) == ["bios-1.2", "bios-1.21"]
  expect loaded_names(["lab/s.txt", "lab/old/s.txt"]) == ["s.txt", "old/s.txt"]
}

test "no name is shortened if two would then be alike" {
  run_as_written()
  expect loaded_names(["lab/travel.txt", "lab/old/travel.txt", "travel.txt.bak"])
    == ["lab/travel.txt", "lab/old/travel.txt", "travel.txt"]
}

test "paths are taken as they were typed, and a name is never left empty" {
  expect model_names(["./a/s.txt", "a/s.txt"]) == ["./a", "a"]
  expect model_names(["/a/s.txt", "/b/s.txt"]) == ["a", "b"]
  expect model_names(["/s.txt", "a/s.txt"]) == ["/s.txt", "a/s.txt"]
  expect model_names(["lab/é/s.txt", "lab/è/s.txt"]) == ["é", "è"]
}

test "a file that's given twice doesn't stop the shortening" {
  expect model_names(["lab/a/s.txt", "lab/b/s.txt", "lab/a/s.txt"]) == ["a", "b", "a"]
}

test "each file name's paths are shortened by themselves" {
  expect model_names(["x/v1/s.txt", "x/v2/s.txt", "y/v1/t.txt", "y/v2/t.txt"])
    == ["v1/s.txt", "v2/s.txt", "v1/t.txt", "v2/t.txt"]
}

test "every model has a name, which is a piece of its path" (drawn: List<(Text, Text)>) {
  paths = drawn.map(((start, rest)) => "{start}/{rest}s.txt")
  for at, name in model_names(paths) { expect not name.is_empty() and paths[at].contains(name) }
}

// There are few of each, so that paths often overlap. One folder's name starts with another's, and
// a folder and a file's stem can each be spelled like a file.
table Folder | text: Str {
  lab        | "lab"
  v1         | "v1"
  v12        | "v12"
  dotted     | "s.txt"
}

table FileName | text: Str   | stem: Str {
  usual        | "s.txt"     | "s"
  config       | "s.cfg"     | "s"
  backup       | "s.txt.bak" | "s.txt"
  other        | "t.txt"     | "t"
}

data DrawnPath { folders: List<Folder>, file: FileName }
type DrawnPaths = List<DrawnPath> where it.size <= 5

fn DrawnPath.parts(self) -> List<Text> {
  @folders.map(folder => copy folder.text) + [copy @file.text]
}

fn DrawnPath.text(self) -> Text { @parts().join("/") }

// Returns the name that README.md gives a model, with or without the shortening of paths.
fn plain_name(path: DrawnPath, all: [DrawnPath], shortens: Bool) -> Text {
  var alike = all.filter(other => other.file.stem == path.file.stem)
  if alike.all(other => other == path) {
    is_taken = all.any(other => other.text() == path.file.stem)
    return if is_taken { path.text() } else { path.file.stem }
  }

  if not shortens { return path.text() }

  var parts = path.parts()
  while alike.all(other => other.folders.size > 0 and other.folders[0].text == parts[0]) {
    _ = parts.remove(0)
    for edit other in alike { _ = other.folders.remove(0) }
  }

  if all.all(other => other.file == path.file) and alike.all(other => other.folders.size > 0) {
    _ = parts.pop()
  }

  parts.join("/")
}

test "any paths get the names that a plain model gives them" (
  top: List<Folder>,
  drawn: DrawnPaths,
) {
  has_one_file_name = each(false, true)
  paths = drawn.map(path => DrawnPath {
    folders: top.first_items(2) + path.folders.first_items(2),
    file: if has_one_file_name { :usual } else { path.file },
  })

  shortened = paths.map(path => plain_name(path, paths, true))
  are_distinct = Set.of(shortened).size == Set.of(paths).size
  expect model_names(paths.map(path => path.text()))
    == paths.map(path => plain_name(path, paths, are_distinct))
}

fn undecodable(stem: [u8]) -> Text { "{system.decode_file_name(stem)}.txt" }

test "two models that unreadable characters would give one name are refused" {
  run_as_written()
  (first, second): (Text, Text) = each(
    (undecodable([0xb2, 0xe2, 0xca, 0xd4]), undecodable([0xc1, 0xbf, 0xb2, 0xfa])),
    ("caf{undecodable([0xe8])}", "caf{undecodable([0xe9])}"),
    ("a\x01.txt", "a\x02.txt"),
    ("a?.txt", "a\x01.txt"),
    ("a\u{200e}b.txt", "ab.txt"),
    ("a\tb.txt", "a b.txt"),
    ("a\n.txt", "a.txt"),
    ("\x01/s.txt", "\x02/s.txt"),
  )
  give_empty_models(["prototype.txt", first, second])
  outcome = run_and_quit()
  expect outcome.exit_code == 2
  expect outcome.errors is [line]
    and line.starts_with("setup-options: models 2 and 3 need renaming")
}

test "names that clash are reported before a mistake in the description" {
  run_as_written()
  Fs.files["menus.txt"] = copy `menu "a\\"b"`.bytes
  (paths, code, message): (List<Text>, u8, Str) = each(
    (["a.txt"], 1, "menus.txt:1: didn't expect `b\"`"),
    (["a\x01.txt", "a\x02.txt"], 2, "models 1 and 2 need renaming"),
  )
  give_empty_models(paths)
  outcome = run_and_quit()
  expect outcome.exit_code == code
  expect outcome.errors is [line] and line.starts_with("setup-options: {message}")
}

test "an unreadable name loads if it's like no other" {
  run_as_written()
  (first, second): (Text, Text) = each(
    ("caf{undecodable([0xe8])}", "office-14.txt"),
    ("测试.txt", "量产.txt"),
    ("office-14.txt", "office-14.txt"),
    ("a\x01.txt", "a\x01.txt"),
    ("a\x01.txt", "a\x01\x01.txt"),
    ("a\x01.txt", "a\t.txt"),
    ("\x01/a.txt", "\x02/b.txt"),
    ("a b.txt", "a  b.txt"),
  )
  give_empty_models([first, second])
  expect run_and_quit().exit_code == 0
}

// Returns how the screen names a model at its top, in a sentence, in a title and over a column.
fn drawings_of(name: Str) -> List<Text> {
  var shown = screen.of_models("action \"A\"", [(name, "")], size: (60, 10))
  var drawings: List<Text> = [shown.frame.text().cut('\n').0]
  for key in ["e", "w", "{escape}c"] {
    shown.press(key)
    drawings.push(shown.frame.text().lines()[1..].join("\n"))
  }

  drawings
}

test "no two names that load are drawn alike anywhere, unless both are readable" {
  run_as_written()
  readable: List<Text> = ["", "?", " ", "\u{301}"]
  pieces = readable
    + ["\x01", "\t", "\n", "\r", "\u{85}", "\u{200e}", "\u{2028}", system.decode_file_name([0xe8])]
  (start, end) =
    each(("m", ""), ("", "m"), ("m", "m"), ("model-", "m"), ("wider-than-a-column", ""))
  var named = Map<Text, List<(Text, Bool)>>()
  for first in pieces {
    for second in pieces {
      name = "{start}{first}{second}{end}"
      is_readable = readable.has(first) and readable.has(second)
      for drawing in drawings_of(name) {
        edit alike = named.get_or_insert(drawing, [])
        for (other, is_other_readable) in alike {
          if other == name or (is_readable and is_other_readable) { continue }
          expect loaded_names(["{other}.txt", "{name}.txt"]) fails Clash { .. }
        }

        alike.push((name, is_readable))
      }
    }
  }
}
