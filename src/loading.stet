// Reads the description and the models' files.
import cli
import io
import ./condition { Values }
import ./cut_files { CutFile }
import ./description
import ./fleet { Fleet }
import ./saved_settings
import ./source_lines { Mistake }

// A file can't be read, or has a mistake in it.
pub data BadFile { message: Text }

pub data Loaded { fleet: Fleet, cut_files: List<CutFile> }

// Takes a name for each model.
pub fn load(menus: cli.File, models: [cli.File], names: [Text]) -> Loaded {
  setup = read_file(menus, text => description.parse(text))
  var saved = List<(Text, Values)>(), all_cut = List<CutFile>()
  for at, file in models {
    (values, cut) = read_file(file, text => {
      (saved_settings.parse(text, setup), cut_files.detect(file.text(), text))
    })

    saved.push((names[at], values))
    if cut is some(found) { all_cut.push_unique(found) }
  }

  Loaded { fleet: Fleet.new(setup, saved), cut_files: all_cut }
}

fn read_file<T: Owned>(file: cli.File, parse: fn(Str) -> T fails Mistake) -> T {
  bytes = io.read(file.path()) catch e { fail BadFile { message: "{e.unquoted()}" } }
  parse(source_lines.decode(bytes)) catch e {
    fail BadFile { message: "{file.text()}:{e.line}: {e.message}" }
  }
}
