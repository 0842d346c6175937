// The menus, together with the models that share them.
import ./condition { Values }
import ./setup { EntryId, SettingId, Setup }
import ./visibility { Visibility }

pub type ModelId = index of Fleet.models

pub data Fleet { setup: Setup, models: List<Model> } where not models.is_empty()

// Each entry's visibility is worked out once, since the screens compare all of them.
pub type Model {
  pub readonly name: Text,
  pub readonly values: Values,
  visibilities: List<Visibility>,
}

pub fn Model.new(name: Str, take values: Values, setup: Setup) -> Model {
  claim every at in 0..setup.entries.size {
    result.visibility(EntryId(at)) == visibility.of(setup, EntryId(at), result.values)
  }

  visibilities = List.filled_by(setup.entries.size, at => visibility.of(setup, EntryId(at), values))
  Model { name, values, visibilities }
}

pub fn Model.visibility(self, id: EntryId) -> Visibility { @visibilities[Int(id)] }

pub fn Fleet.visibility_differs(self, id: EntryId) -> Bool {
  @models.any(model => model.visibility(id) != @models[0].visibility(id))
}

pub fn Fleet.value_differs(self, id: SettingId) -> Bool {
  @models.any(model => model.values.get(id) != @models[0].values.get(id))
}
