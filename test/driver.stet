// Types into the built program, PROGRAM, on a terminal of its own, and checks what it draws.
import exec
import settings
import tasks
import extra/tui

const wait_limit = 30s

// `screen` is a terminal emulator, which the program's output is played on.
pub type Running { child: exec.Child, screen: tui.Pane }

pub fn start(files: [Text]) -> Running {
  program = settings.program("PROGRAM") else panic("PROGRAM isn't set")
  options = exec.Start {
    input: :terminal,
    output: :terminal,
    rows: 24,
    columns: 80,
    input_permit: exec.any_input(),
  }

  :started(child) =
    exec.start("{program} {exec.any_argument(files)}", options) else panic("it didn't start")
  Running { child, screen: tui.Pane.new(80, 24, 0) }
}

pub fn Running.wait_for(edit self, text: Str) {
  terminal = Exec.stream(@child, :input) else panic("it has no terminal")
  while not @screen.frame(0).text().contains(text) {
    output = tasks.limit_waits(wait_limit, () => terminal.next()) catch _ { none }
    _ = @screen.push(output else panic("it didn't show {text}, but {@screen.frame(0).text()}"))
  }
}

fn Running.send(self, keys: Str) {
  terminal = Exec.stream(@child, :input) else panic("it has no terminal")
  terminal.add(keys.bytes)
}

pub fn Running.press(edit self, keys: Str, then_shows: Str) {
  @send(keys)
  @wait_for(then_shows)
}

// The same, but the answer has to come within the two seconds that a search for steps may take.
pub fn Running.press_promptly(edit self, keys: Str, then_shows: Str) {
  start = Clock.monotonic()
  @press(keys, then_shows)
  taken = Clock.monotonic() - start
  if taken > 2s { panic("it took {taken} to show {then_shows}") }
}

pub fn Running.quit(edit self) {
  @send("q")
  terminal = Exec.stream(@child, :input) else panic("it has no terminal")

  // Read to the end, since it can't end while the terminal's buffer is full.
  while tasks.limit_waits(wait_limit, () => terminal.next()) is not none {}
  if not exec.wait_for_end(@child) is :exited(0) { panic("it didn't end cleanly") }
}
