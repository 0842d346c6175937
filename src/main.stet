// setup-options MENUS MODEL...
//
// Browses a laptop's setup menus as each model would show them, and explains what's hidden.
import cli
import io
import screen_io { ScreenIo }
import system
import terminal
import extra/term_ui as ui
import ./app { App }
import ./condition { Values }
import ./description
import ./fleet { Fleet }
import ./naming { Clash }
import ./saved_settings
import ./source_lines { Mistake }
import ./view

// No file is ever changed. An export can only make a new one.
claim never uses files except [files.read, io.save_new]

// Browses firmware setup menus, and explains what hides or grays out each option.
data Options {
  menus: cli.File,     // the description of the menus
  models: ModelFiles,  // each model's saved settings
}

type ModelFiles = List<cli.File> where it.size > 0

Options is cli.Cli { menus as "MENUS", models as "MODEL" }

type BadFile { message: Text }

// All that a key can change.
type State { app: App, fleet: Fleet }

// How long the program has to finish after a signal such as SIGTERM.
const time_to_stop = 5s

fn read_file<T: Owned>(file: cli.File, parse: fn(Str) -> T fails Mistake) -> T {
  bytes = io.read(file.path()) catch e { fail BadFile { message: "{e.unquoted()}" } }
  parse(source_lines.decode(bytes)) catch e {
    fail BadFile { message: "{file.text()}:{e.line}: {e.message}" }
  }
}

// Takes the path and the last line of each file that ends in a value.
fn cut_warning(files: [(Text, Int)]) -> Text? {
  (path, line) = try files.first()
  warning = "Warning: {path} may have been cut short, since line {line} has no line ending."
  if files.size == 1 { return warning }
  "{warning} So may {(files.size - 1).with_noun("other", "others")}."
}

fn load(options: Options) -> State {
  paths = options.models.map(file => copy file.text())
  names = naming.distinct_names(paths)
  setup = read_file(options.menus, text => description.parse(text))
  var saved = List<(Text, Values)>(), unfinished = List<(Text, Int)>()
  for at, file in options.models {
    (values, last_line) = read_file(file, text => {
      (saved_settings.parse(text, setup), saved_settings.unfinished_line(text))
    })

    saved.push((names[at], values))
    if last_line is some(line) { unfinished.push_unique((paths[at], line)) }
  }

  fleet = Fleet.new(setup, saved)
  var app = App.new(fleet)
  app.notice = cut_warning(unfinished)
  State { app, fleet }
}

// Takes over the terminal, runs the view until it ends, and then puts the terminal back.
fn browse(take state: State) -> ui.Ending {
  (ending, received) = terminal.full_screen(time_to_stop, screen => with ScreenIo = screen.io() {
    ui.run(edit state, view.options(), (edit draft, edit provider) => with ui.View = edit provider {
      view.show(edit draft.app, edit draft.fleet)
    })
  })

  // If a signal stopped the program, it exits by that signal once main has returned.
  if received is some(signal) { Signals.exit_with_signal(signal) }
  ending
}

fn refuse(exit_code: u8, message: Str) -> u8 {
  io.report(exit_code, "setup-options: {system.unquoted_line(message)}")
}

fn main() -> u8 {
  options = cli.read<Options>("setup-options") catch e { return cli.report(e) }
  state = load(options) catch e {
    return match e {
      BadFile(file) => refuse(1, file.message)
      Clash(clash) => refuse(2, clash.message)
    }
  }

  ending = browse(state) catch e {
    return io.report(1, "setup-options: can't use the terminal: {e}")
  }

  match ending {
    :quit => 0
    :interrupted => 130  // as a shell reports Ctrl-C
  }
}
