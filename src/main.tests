// These tests run the real main on a fake terminal. Time is simulated, so waiting takes no time.
// The tests of loading, naming and cut files start the program through the helpers here.
import sockets { FakeSignals }
import system { FakeDisk, FakeEnv, FakeLog, FakeStdin, FakeStdout }
import unix { FakeTerminal }
import ./routes { to_boot_mode_steps }
import ./samples
import ./screen { Screen }

pub fn disk_with_examples() -> FakeDisk {
  var disk = FakeDisk.new()
  disk.files["menus.txt"] = copy samples.menus.bytes
  disk.files["new/office.txt"] = copy samples.office.bytes
  disk.files["travel.txt"] = copy samples.travel.bytes
  disk
}

pub fn env_with_examples() -> FakeEnv {
  FakeEnv { vars: Map(), arguments: ["menus.txt", "new/office.txt", "travel.txt"] }
}

with Env = env_with_examples(),
  Fs, Disk, FileInfo, FileControl = disk_with_examples(),
  Log = FakeLog.new(),
  Signals = FakeSignals.new(),
  Stdin = FakeStdin { input: [], stays_open: true },
  Stdout, Console = FakeStdout.new(),
  Terminal = FakeTerminal.new()

// Writes each model's file, given as a path and a text, and names it on the command line.
pub fn give_models(files: [(Str, Str)]) {
  Env.arguments = ["menus.txt"]
  for (path, text) in files {
    Fs.files[path] = copy text.bytes
    Env.arguments.push(path)
  }
}

pub data Outcome { exit_code: u8, output: Text, errors: List<Text> }

// Runs the program on a terminal of its own, and quits it if it starts.
pub fn run_and_quit() -> Outcome {
  with Log = FakeLog.new(),
      Signals = FakeSignals.new(),
      Stdin = FakeStdin { input: [], stays_open: true },
      Stdout, Console = FakeStdout.new(),
      Terminal = FakeTerminal.new() {
    Stdin.after(1s, "q")
    exit_code = main()
    Outcome { exit_code, output: Stdout.out.utf8_lossy(), errors: Log.lines }
  }
}

fn first_state() -> State { State.new(cli.read<Options>("setup-options")) }

pub fn loaded_fleet() -> Fleet { first_state().fleet }

pub fn first_screen() -> Screen {
  state = first_state()
  screen.resume(state.fleet, state.app)
}

test "q quits, and the terminal is put back" {
  // If the q were lost, the program would rightly keep running.
  run_as_written()
  Stdin.after(1s, "\r")
  Stdin.after(2s, "q")
  expect main() == 0 and Terminal.mode is :normal
  expect Stdout.out.contains("Language")
}

test "a trial leaves the files as they were" {
  run_as_written()
  before = Fs.files
  Stdin.after(1s, "/admin\rvtunset\r")
  Stdin.after(2s, "q")
  expect main() == 0 and Stdout.out.contains("(tried)") and Fs.files == before
}

test "Alt-Backspace leaves an export's question open, so the rest of the name isn't run" {
  run_as_written()
  Stdin.after(1s, "{to_boot_mode_steps}txrepro")
  Stdin.after(2s, "\x1b\x7f")
  Stdin.after(3s, "\x15quiet.txt\r")
  Stdin.after(4s, "\x1bq\x1bu")
  Stdin.after(5s, "\x03")
  expect main() == 130 and Fs.files.size == disk_with_examples().files.size + 1
  expect Fs.files["quiet.txt"].contains("admin_password = set\nsecure_boot = off\n")
}

test "Esc by itself cancels a question, and a key that comes 100 ms later is a command" {
  run_as_written()
  Stdin.after(1s, "x\x1b")
  Stdin.after(1100ms, "q")
  expect main() == 0
}

test "Ctrl-C isn't a success" {
  run_as_written()
  Stdin.after(1s, "\x03")
  expect main() == 130
}

test "the terminal is put back after SIGTERM" {
  run_as_written()  // If the signal were lost, the program would rightly keep running.
  Signals.after(1s, :term)
  _ = main()
  expect Terminal.mode is :normal and Signals.exit_signal == :term
}

test "it says so if there's no terminal" {
  Terminal.attached = false
  expect main() == 1 and Log.lines.any(line => line.contains("can't use the terminal"))
}

test "at least one model is needed" {
  run_as_written()
  Env.arguments = ["menus.txt"]
  expect main() == 2
}
