// Writes a model's values to a file that the user names.
import io
import system
import ./fleet { Model }
import ./saved_settings
import ./setup { Setup }

// `name` is any path, since it's typed by whoever runs the program. One that's taken is refused, as
// it may be the description or a model's own file.
pub fn save(model: Model, setup: Setup, name: Str) fails io.Error {
  // It succeeds only once a file has been saved that loads as exactly the model's values.
  claim if succeeds {
    any io.save_new(_, contents, _) returned _ {
      any text: Text {
        text.bytes == contents
          and saved_settings.parse(text, setup) returns loaded
          and loaded == model.values.value
      }
    }
  }

  text = saved_settings.text_of(model.values, setup)

  // The screen would freeze while this waited for another program that's saving the same name.
  io.save_new(system.any_path(name), text, wait: 0s)
}
