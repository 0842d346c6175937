// Runs the view with no terminal, for the tests of each page.
import extra/term_ui as ui
import extra/tui { Frame }
import ./app { App }
import ./fleet { Fleet }
import ./pages { Page }
import ./plain_model
import ./samples
import ./view

pub const up = "\x1b[A"
pub const down = "\x1b[B"
pub const right = "\x1b[C"
pub const left = "\x1b[D"
pub const home = "\x1b[H"
pub const end = "\x1b[F"
pub const page_up = "\x1b[5~"
pub const page_down = "\x1b[6~"
pub const shift_tab = "\x1b[Z"
pub const backspace = "\x7f"

// Only the pause after it tells Esc from the start of an Alt key. This character stands for one.
const pause = "\u{e000}"
pub const escape = "\x1b{pause}"

const usual_size: (Int, Int) = (80, 24)

pub data Screen { fleet: Fleet, app: App, session: ui.Session, frame: Frame }

pub fn start(fleet: Fleet, size: (Int, Int) = usual_size) -> Screen {
  resume(fleet, App.new(fleet), size)
}

// Takes the texts of a description and of one model's file.
pub fn of_one_model(menus: Str, saved: Str = "", size: (Int, Int) = usual_size) -> Screen {
  start(samples.one_model(menus, saved), size)
}

// The same, with a name and a text for each model.
pub fn of_models(menus: Str, saved: [(Str, Str)], size: (Int, Int) = usual_size) -> Screen {
  start(samples.fleet_of(menus, saved), size)
}

// Draws an app as it stands, with no scrolling left from earlier keys.
pub fn resume(fleet: Fleet, app: App, size: (Int, Int) = usual_size) -> Screen {
  var screen = Screen { fleet, app, session: ui.Session.new(size), frame: Frame.new(size) }
  screen.press("")
  screen
}

// Returns the screen after these keys are typed, with the example laptops loaded.
pub fn after(keys: Str) -> Screen {
  var screen = start(samples.laptops())
  screen.press(keys)
  screen
}

pub fn Screen.press(edit self, keys: Str) {
  for burst in keys.split_text(pause) { @session.send_keys(burst, view.options().uses_alt) }
  @frame = @session.render((edit provider) => with ui.View = edit provider {
    view.show(edit @app, edit @fleet)
  })
}

// Goes straight to a page, whichever keys would lead there.
pub fn Screen.open(edit self, page: Page) {
  @app.visit(@fleet, page)
  @press("")
}

// Opens one of the settings in a plain model's setup.
pub fn Screen.open_setting(edit self, which: Int) {
  @open(:setting(plain_model.setting_id(@fleet, which)))
}

// Each line comes without its borders and scroll bars, and with single spaces.
pub fn Screen.lines(self) -> List<Text> { tidy(@frame.text()) }
pub fn Screen.highlighted(self) -> List<Text> { tidy(ui.highlighted_text(@frame)) }

// The same lines, with reverse video in « and », and underlining in ‹ and ›.
pub fn Screen.marked_lines(self) -> List<Text> {
  rows = @frame.runs().map(
    row => row
      .map(run => {
        if run.style.reverse { return "«{run.text}»" }
        if run.style.underline { "‹{run.text}›" } else { copy run.text }
      })
      .join("")
  )

  tidy(rows.join("\n"))
}

// The text may wrap from one line to the next.
pub fn Screen.shows(self, text: Str) -> Bool { @lines().join(" ").contains(text) }

// Presses PgDn until nothing moves, and returns all that was shown on the way.
pub fn Screen.scroll_through(edit self) -> Text {
  var screens: List<Text> = [@lines().join(" ")]
  loop {
    before = @frame.text()
    @press(page_down)
    if @frame.text() == before { return screens.join(" ") }
    screens.push(@lines().join(" "))
  }
}

fn tidy(text: Str) -> List<Text> {
  text
    .replace("│", " ")
    .replace("┃", " ")
    .lines()
    .map(line => line.words().list().join(" "))
    .filter(line => not line.is_empty())
}
