// The menus, together with the models that share them.
import ./condition { Values }
import ./setup { EntryId, SettingId, Setup }
import ./visibility { Visibility, verdict }

pub type ModelId = index of Fleet.models

pub type Fleet { pub readonly setup: Setup, pub readonly models: List<Model> }
  where not models.is_empty()
  claim every model in @models { model.is_for(@setup) }

// Each entry's visibility is worked out once, since the screens compare all of them.
pub type Model {
  pub readonly name: Text,
  pub readonly values: Values,
  visibilities: List<Visibility>,
}

// The model's stored visibilities are the ones that its values give in these menus.
pub spec fn Model.is_for(self, setup: Setup) -> Bool {
  @visibilities.size == setup.entries.size and every id: EntryId {
    if @visibilities.get(Int(id)) is some(stored) { stored == verdict(setup, id, @values) }
  }
}

// Takes each model's name and saved values.
pub fn Fleet.new(take setup: Setup, take saved: List<(Text, Values)>) -> Fleet {
  claim result.models.map(model => (model.name, model.values)) == old saved

  var models = List<Model>()
  for (name, values) in take saved { models.push(Model.new(name, values, setup)) }
  Fleet { setup, models }
}

fn Model.new(name: Str, take values: Values, setup: Setup) -> Model {
  claim result.is_for(setup)

  visibilities = List.filled_by(setup.entries.size, at => visibility.of(setup, EntryId(at), values))
  Model { name, values, visibilities }
}

pub fn Model.visibility(self, id: EntryId) -> Visibility { @visibilities[Int(id)] }

// The entry has one visibility on some model, and another on some other.
pub spec fn differs(fleet: Fleet, id: EntryId) -> Bool {
  any a in fleet.models {
    any b in fleet.models {
      verdict(fleet.setup, id, a.values) != verdict(fleet.setup, id, b.values)
    }
  }
}

pub fn Fleet.visibility_differs(self, id: EntryId) -> Bool {
  claim result == differs(self, id)

  @models.any(model => model.visibility(id) != @models[0].visibility(id))
}

pub fn Fleet.value_differs(self, id: SettingId) -> Bool {
  claim result == any a in @models {
    any b in @models { a.values.get(id) != b.values.get(id) }
  }

  @models.any(model => model.values.get(id) != @models[0].values.get(id))
}
