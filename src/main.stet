// setup-options MENUS MODEL...
//
// Browses a laptop's setup menus as each model would show them, and explains what's hidden.
import cli
import io
import screen_io { ScreenIo }
import system
import terminal
import extra/term_ui as ui
import ./app { App }
import ./cut_files
import ./fleet { Fleet }
import ./loading { BadFile }
import ./naming { Clash }
import ./view

// No file is ever changed. An export can only make a new one.
claim never uses files except [files.read, io.save_new]

// Browses firmware setup menus, and explains what hides or grays out each option.
data Options {
  menus: cli.File,     // the description of the menus
  models: ModelFiles,  // each model's saved settings
}

type ModelFiles = List<cli.File> where it.size > 0

Options is cli.Cli { menus as "MENUS", models as "MODEL" }

// All that a key can change.
type State { app: App, fleet: Fleet }

// How long the program has to finish after a signal such as SIGTERM.
const time_to_stop = 5s

// The names come first, so that a clash is reported before any mistake in a file.
fn State.new(options: Options) -> State {
  names = naming.distinct_names(options.models.map(file => copy file.text()))
  loaded = loading.load(options.menus, options.models, names)
  var app = App.new(loaded.fleet)
  app.notice = cut_files.warning(loaded.cut_files)
  State { app, fleet: loaded.fleet }
}

// Takes over the terminal, runs the view until it ends, and then puts the terminal back.
fn browse(take state: State) -> ui.Ending {
  (ending, received) = terminal.full_screen(time_to_stop, screen => with ScreenIo = screen.io() {
    ui.run(edit state, view.options(), (edit draft, edit provider) => with ui.View = edit provider {
      view.show(edit draft.app, edit draft.fleet)
    })
  })

  // If a signal stopped the program, it exits by that signal once main has returned.
  if received is some(signal) { Signals.exit_with_signal(signal) }
  ending
}

fn refuse(exit_code: u8, message: Str) -> u8 {
  io.report(exit_code, "setup-options: {system.unquoted_line(message)}")
}

fn main() -> u8 {
  options = cli.read<Options>("setup-options") catch e { return cli.report(e) }
  state = State.new(options) catch e {
    return match e {
      BadFile(file) => refuse(1, file.message)
      Clash(clash) => refuse(2, clash.message)
    }
  }

  ending = browse(state) catch e {
    return io.report(1, "setup-options: can't use the terminal: {e}")
  }

  match ending {
    :quit => 0
    :interrupted => 130  // as a shell reports Ctrl-C
  }
}
