// These tests run the real main on a fake terminal. Time is simulated, so waiting takes no time.
import sockets { FakeSignals }
import system { FakeDisk, FakeEnv, FakeLog, FakeStdin, FakeStdout }
import unix { FakeTerminal }
import ./samples
import ./screen { Screen }

pub fn disk_with_examples() -> FakeDisk {
  var disk = FakeDisk.new()
  disk.files["menus.txt"] = copy samples.menus.bytes
  disk.files["new/office.txt"] = copy samples.office.bytes
  disk.files["travel.txt"] = copy samples.travel.bytes
  disk
}

pub fn env_with_examples() -> FakeEnv {
  FakeEnv { vars: Map(), arguments: ["menus.txt", "new/office.txt", "travel.txt"] }
}

with Env = env_with_examples(),
  Fs, Disk, FileInfo, FileControl = disk_with_examples(),
  Log = FakeLog.new(),
  Signals = FakeSignals.new(),
  Stdin = FakeStdin { input: [], stays_open: true },
  Stdout, Console = FakeStdout.new(),
  Terminal = FakeTerminal.new()

// Writes each model's file, given as a path and a text, and names it on the command line.
pub fn give_models(files: [(Str, Str)]) {
  Env.arguments = ["menus.txt"]
  for (path, text) in files {
    Fs.files[path] = copy text.bytes
    Env.arguments.push(path)
  }
}

pub data Outcome { exit_code: u8, output: Text, errors: List<Text> }

// Runs the program on a terminal of its own, and quits it if it starts.
pub fn run_and_quit() -> Outcome {
  with Log = FakeLog.new(),
      Signals = FakeSignals.new(),
      Stdin = FakeStdin { input: [], stays_open: true },
      Stdout, Console = FakeStdout.new(),
      Terminal = FakeTerminal.new() {
    Stdin.after(1s, "q")
    exit_code = main()
    Outcome { exit_code, output: Stdout.out.utf8_lossy(), errors: Log.lines }
  }
}

fn first_state() -> State { load(cli.read<Options>("setup-options")) }

pub fn loaded_fleet() -> Fleet { first_state().fleet }

pub fn first_screen() -> Screen {
  state = first_state()
  screen.resume(state.fleet, state.app)
}

test "q quits, and the terminal is put back" {
  // If the q were lost, the program would rightly keep running.
  run_as_written()
  Stdin.after(1s, "\r")
  Stdin.after(2s, "q")
  expect main() == 0 and Terminal.mode is :normal
  expect Stdout.out.contains("Language")
}

test "a trial leaves the files as they were" {
  run_as_written()
  before = Fs.files
  Stdin.after(1s, "/admin\rvtunset\r")
  Stdin.after(2s, "q")
  expect main() == 0 and Stdout.out.contains("(tried)") and Fs.files == before
}

test "Alt-Backspace leaves an export's question open, so the rest of the name isn't run" {
  run_as_written()
  Stdin.after(1s, "\t/boot mode\rstxrepro")
  Stdin.after(2s, "\x1b\x7f")
  Stdin.after(3s, "\x15quiet.txt\r")
  Stdin.after(4s, "\x1bq\x1bu")
  Stdin.after(5s, "\x03")
  expect main() == 130 and Fs.files.size == disk_with_examples().files.size + 1
  expect Fs.files["quiet.txt"].contains("admin_password = set\nsecure_boot = off\n")
}

test "Esc by itself cancels a question, and a key that comes 100 ms later is a command" {
  run_as_written()
  Stdin.after(1s, "x\x1b")
  Stdin.after(1100ms, "q")
  expect main() == 0
}

test "Ctrl-C isn't a success" {
  run_as_written()
  Stdin.after(1s, "\x03")
  expect main() == 130
}

test "the terminal is put back after SIGTERM" {
  run_as_written()  // If the signal were lost, the program would rightly keep running.
  Signals.after(1s, :term)
  _ = main()
  expect Terminal.mode is :normal and Signals.exit_signal == :term
}

test "it says so if there's no terminal" {
  Terminal.attached = false
  expect main() == 1 and Log.lines.any(line => line.contains("can't use the terminal"))
}

test "a mistake is reported with its file and line" {
  run_as_written()
  Fs.files["travel.txt"] = copy "lan = fitted\nlogo = maybe".bytes
  outcome = run_and_quit()
  expect outcome.exit_code == 1
  expect outcome.errors == ["setup-options: travel.txt:2: `logo` has to be one of off, on"]
}

test "a byte that isn't UTF-8 is reported with its line" {
  run_as_written()
  Fs.files["menus.txt"] = concat(["menu \"Fan\"\n  action \"Start at 60 ", [0xb0], "C\""])
  outcome = run_and_quit()
  expect outcome.exit_code == 1
  expect outcome.errors == ["setup-options: menus.txt:2: this line isn't UTF-8 text"]
}

test "whatever bytes a file is refused for, it's told which line has them" (
  noise: List<u8>,
  place: u8,
  is_comment: Bool,
) {
  run_as_written()
  (name, text) = each(("menus.txt", samples.menus), ("travel.txt", samples.travel))
  lines = text.lines()
  at = place % (lines.size + 1)
  line = concat([if is_comment { "#" } else { "!" }, noise.filter(byte => byte != '\n')])
  before = lines[..at].map(kept => "{kept}\n").join("")
  Fs.files[name] = concat([before, line, "\n", lines[at..].join("\n")])

  _ = loaded_fleet() catch BadFile(e) {
    expect e.message.starts_with("{name}:{at + 1}: ")
    return
  }

  expect is_comment and line.utf8() is not none
}

test "a file that's missing is reported" {
  run_as_written()
  Env.arguments = ["menus.txt", "nowhere.txt"]
  outcome = run_and_quit()
  expect outcome.exit_code == 1
  expect outcome.errors == ["setup-options: nowhere.txt: no such file or folder"]
}

test "at least one model is needed" {
  run_as_written()
  Env.arguments = ["menus.txt"]
  expect main() == 2
}

// This is office-14's file, cut off in the middle of `memory_gb = 16`.
const cut_file = "lan = fitted\ntpm = v2\nmemory_gb = 1"

// Runs the program with these models' paths and texts, and returns whether it gave a warning.
fn warns_of(files: [(Str, Str)]) -> Bool {
  give_models(files)
  outcome = run_and_quit()
  expect outcome.exit_code == 0
  outcome.output.contains("Warning:")
}

test "a file that's cut off inside a value gets a warning" {
  run_as_written()
  expect warns_of([("cut.txt", cut_file)])
}

test "the warning names the first such file and counts the rest, until the next key" {
  run_as_written()
  (more, count): (List<Text>, Str) = each(
    ([], ""),
    (["cut.txt"], ""),
    (["b"], "So may 1 other. "),
    (["b", "c"], "So may 2 others. "),
  )
  give_models(
    [("travel.txt", samples.travel), ("cut.txt", cut_file)] + more.map(path => (path[..], cut_file))
  )
  var shown = first_screen()
  expect shown.shows(
    "Warning: cut.txt may have been cut short, since line 3 has no line ending. {count}s steps"
  )

  shown.press(screen.down)
  expect shown.highlighted() == ["Startup >"] and not shown.shows("Warning")

  shown.press("/memory_gb\r")
  expect shown.shows("By model: travel 8, cut 1")
}

test "an Alt key leaves the warning, and Tab clears it as it switches model" {
  run_as_written()
  give_models([("office-14.txt", samples.office), ("cut.txt", "tpm = v2\nlan = fitted")])
  var shown = first_screen()
  shown.press(each("", "\x1bq"))
  expect shown.shows("Warning: cut.txt may have been cut short, since line 2 has no line ending.")

  shown.press("\t")
  expect shown.shows("office-14 [cut]") and not shown.shows("Warning")
}

test "a value that's cut down to one that isn't allowed is refused" {
  run_as_written()
  give_models([("office-14.txt", samples.office), ("cut.txt", "tpm = v2\nlan = fit")])
  outcome = run_and_quit()
  expect outcome.exit_code == 1
  expect outcome.errors == ["setup-options: cut.txt:2: `lan` has to be one of absent, fitted"]
}

test "the examples get no warning, and nor does an export" {
  run_as_written()
  fleet = samples.laptops()
  exported = saved_settings.text_of(fleet.models[0].values, fleet.setup)
  expect not warns_of([
    ("a", samples.office),
    ("b", samples.travel),
    ("c", samples.prototype),
    ("d", exported),
  ])
}

test "wherever a file is cut, it gets a warning just if it loads and ends in a value" {
  run_as_written()

  // A ^ follows each character of a value.
  marked = "\u{feff}# a = 1\nlan = f^i^t^t^e^d^\n\n memory_gb=1^2^8^ # was 16\nboot_delay = 0^x^1^E^#é\n".replace(
    "\n",
    each("\n", "\r\n", " \t\n"),
  )
  kept = marked.first_bytes(each(0..=marked.size))
  if marked[kept.size..].starts_with("^") { return }

  text = kept.replace("^", "")
  _ = saved_settings.parse(text, description.parse(samples.menus)) catch _ { return }
  expect warns_of([("cut.txt", text)]) == kept.ends_with("^")
}
