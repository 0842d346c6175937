// setup-options MENUS MODEL...
//
// Browses a laptop's setup menus as each model would show them, and explains what's hidden.
import cli
import io
import screen_io { ScreenIo }
import system
import terminal
import extra/term_ui as ui
import ./app { App }
import ./condition { Values }
import ./description
import ./fleet { Fleet }
import ./name_clash
import ./saved_settings
import ./source_lines { Mistake }
import ./view

// No file is ever changed. An export can only make a new one.
claim never uses files except [files.read, io.save_new]

// Browses firmware setup menus, and explains what hides or grays out each option.
data Options {
  menus: cli.File,     // the description of the menus
  models: ModelFiles,  // each model's saved settings
}

type ModelFiles = List<cli.File> where it.size > 0

Options is cli.Cli { menus as "MENUS", models as "MODEL" }

type LoadFailure { message: Text, exit_code: u8 = 1 }

// All that a key can change.
type State { app: App, fleet: Fleet }

// How long the program has to finish after a signal such as SIGTERM.
const time_to_stop = 5s

fn read_file<T: Owned>(file: cli.File, parse: fn(Str) -> T fails Mistake) -> T {
  bytes = io.read(file.path()) catch e { fail LoadFailure { message: "{e.unquoted()}" } }
  parse(source_lines.decode(bytes)) catch e {
    fail LoadFailure { message: "{file.text()}:{e.line}: {e.message}" }
  }
}

fn file_name(path: Str) -> Str {
  (whole, name) = path.cut_last('/')
  name else whole
}

fn file_stem(path: Str) -> Text {
  whole = file_name(path)
  (stem, _) = whole.cut_last('.')
  if stem.is_empty() { whole } else { stem }
}

// Returns all that comes before the last slash, which is nothing if there's no slash.
fn folders_of(path: Str) -> Str { path[..path.find_last('/') else 0] }

// Names a model after its file, or by its whole path if that would be ambiguous.
fn long_name(path: Text, all_paths: [Text]) -> Text {
  stem = file_stem(path)
  is_ambiguous =
    all_paths.any(other => other != path and (file_stem(other) == stem or other == stem))
  if is_ambiguous { path } else { stem }
}

// The same, but files with the same name lose what their paths share. This may be another's name.
fn short_name(path: Text, all_paths: [Text]) -> Text {
  stem = file_stem(path)
  alike = all_paths.filter(other => file_stem(other) == stem)
  if alike.all(other => other == path) { return long_name(path, all_paths) }

  var common: Str = path
  for other in alike { common = common.common_prefix(other) }
  start = if common.find_last('/') is some(slash) { slash + 1 } else { 0 }

  drops_file = all_paths.all(other => file_name(other) == file_name(path))
    and alike.all(other => not folders_of(other[start..]).is_empty())
  if drops_file { folders_of(path[start..]) } else { path[start..] }
}

// Returns a name for each path's model.
fn model_names(paths: [Text]) -> List<Text> {
  // What's said of one model can't be taken to be about another.
  claim result.size == paths.size
  claim every a in 0..paths.size {
    every b in 0..paths.size {
      if paths[a] != paths[b] { result[a] != result[b] }
    }
  }

  names = paths.map(path => short_name(path, paths))
  for a in 0..paths.size {
    for b in 0..paths.size {
      if paths[a] != paths[b] and names[a] == names[b] {
        return paths.map(path => long_name(path, paths))
      }
    }
  }

  names
}

// Takes the path and the last line of each file that ends in a value.
fn cut_warning(files: [(Text, Int)]) -> Text? {
  (path, line) = try files.first()
  warning = "Warning: {path} may have been cut short, since line {line} has no line ending."
  if files.size == 1 { return warning }
  "{warning} So may {(files.size - 1).with_noun("other", "others")}."
}

fn load(options: Options) -> State {
  paths = options.models.map(file => copy file.text())
  names = model_names(paths)
  if name_clash.find(paths, names) is some((a, b)) {
    reason = "unreadable characters give {paths[a]} and {paths[b]} the same name on screen"
    fail LoadFailure { message: "models {a + 1} and {b + 1} need renaming: {reason}", exit_code: 2 }
  }

  setup = read_file(options.menus, text => description.parse(text))
  var saved = List<(Text, Values)>(), unfinished = List<(Text, Int)>()
  for at, file in options.models {
    (values, last_line) = read_file(file, text => {
      (saved_settings.parse(text, setup), saved_settings.unfinished_line(text))
    })

    saved.push((names[at], values))
    if last_line is some(line) { unfinished.push_unique((paths[at], line)) }
  }

  fleet = Fleet.new(setup, saved)
  var app = App.new(fleet)
  app.notice = cut_warning(unfinished)
  State { app, fleet }
}

// Takes over the terminal, runs the view until it ends, and then puts the terminal back.
fn browse(take state: State) -> ui.Ending {
  (ending, received) = terminal.full_screen(time_to_stop, screen => with ScreenIo = screen.io() {
    ui.run(edit state, view.options(), (edit draft, edit provider) => with ui.View = edit provider {
      view.show(edit draft.app, edit draft.fleet)
    })
  })

  // If a signal stopped the program, it exits by that signal once main has returned.
  if received is some(signal) { Signals.exit_with_signal(signal) }
  ending
}

fn main() -> u8 {
  options = cli.read<Options>("setup-options") catch e { return cli.report(e) }
  state = load(options) catch e {
    return io.report(e.exit_code, "setup-options: {system.unquoted_line(e.message)}")
  }

  ending = browse(state) catch e {
    return io.report(1, "setup-options: can't use the terminal: {e}")
  }

  match ending {
    :quit => 0
    :interrupted => 130  // as a shell reports Ctrl-C
  }
}
