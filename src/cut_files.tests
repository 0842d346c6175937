import ./description
import ./main { first_screen, give_models, run_and_quit }
import ./samples
import ./saved_settings
import ./screen { down }

with Env = main.env_with_examples(), Fs, Disk, FileInfo, FileControl = main.disk_with_examples()

// This is office-14's file, cut off in the middle of `memory_gb = 16`.
const cut_file = "lan = fitted\ntpm = v2\nmemory_gb = 1"

// Runs the program with these models' paths and texts, and returns whether it gave a warning.
fn warns_of(files: [(Str, Str)]) -> Bool {
  give_models(files)
  outcome = run_and_quit()
  expect outcome.exit_code == 0
  outcome.output.contains("Warning:")
}

test "a file that's cut off inside a value gets a warning" {
  run_as_written()
  expect warns_of([("cut.txt", cut_file)])
}

test "the warning names the first such file and counts the rest, until the next key" {
  run_as_written()
  (more, count): (List<Text>, Str) = each(
    ([], ""),
    (["cut.txt"], ""),
    (["b"], "So may 1 other. "),
    (["b", "c"], "So may 2 others. "),
  )
  give_models(
    [("travel.txt", samples.travel), ("cut.txt", cut_file)] + more.map(path => (path[..], cut_file))
  )
  var shown = first_screen()
  expect shown.shows(
    "Warning: cut.txt may have been cut short, since line 3 has no line ending. {count}s steps"
  )

  shown.press(down)
  expect shown.highlighted() == ["Startup >"] and not shown.shows("Warning")

  shown.press("/memory_gb\r")
  expect shown.shows("By model: travel 8, cut 1")
}

test "an Alt key leaves the warning, and Tab clears it as it switches model" {
  run_as_written()
  give_models([("office-14.txt", samples.office), ("cut.txt", "tpm = v2\nlan = fitted")])
  var shown = first_screen()
  shown.press(each("", "\x1bq"))
  expect shown.shows("Warning: cut.txt may have been cut short, since line 2 has no line ending.")

  shown.press("\t")
  expect shown.shows("office-14 [cut]") and not shown.shows("Warning")
}

test "a value that's cut down to one that isn't allowed is refused" {
  run_as_written()
  give_models([("office-14.txt", samples.office), ("cut.txt", "tpm = v2\nlan = fit")])
  outcome = run_and_quit()
  expect outcome.exit_code == 1
  expect outcome.errors == ["setup-options: cut.txt:2: `lan` has to be one of absent, fitted"]
}

test "the examples get no warning, and nor does an export" {
  run_as_written()
  fleet = samples.laptops()
  exported = saved_settings.text_of(fleet.models[0].values, fleet.setup)
  expect not warns_of([
    ("a", samples.office),
    ("b", samples.travel),
    ("c", samples.prototype),
    ("d", exported),
  ])
}

test "wherever a file is cut, it gets a warning just if it loads and ends in a value" {
  run_as_written()

  // A ^ follows each character of a value.
  marked = "\u{feff}# a = 1\nlan = f^i^t^t^e^d^\n\n memory_gb=1^2^8^ # was 16\nboot_delay = 0^x^1^E^#é\n".replace(
    "\n",
    each("\n", "\r\n", " \t\n"),
  )
  kept = marked.first_bytes(each(0..=marked.size))
  if marked[kept.size..].starts_with("^") { return }

  text = kept.replace("^", "")
  _ = saved_settings.parse(text, description.parse(samples.menus)) catch _ { return }
  expect warns_of([("cut.txt", text)]) == kept.ends_with("^")
}
