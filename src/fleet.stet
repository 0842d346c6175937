// The menus, together with the models that share them and the trials that have been made on those.
import ./changes { Change, value_after }
import ./condition { Values }
import ./setup { EntryId, SettingId, Setup }
import ./visibility { Visibility, verdict }

pub type ModelId = index of Fleet.models

// The screen copies this at every key, so its large parts are shared.
pub type Fleet { pub readonly setup: Frozen<Setup>, pub readonly models: List<Frozen<Model>> }
  where not models.is_empty()
  claim every model in @models { model.is_for(@setup) }

// The changes that one `u` takes back.
pub type Trial = List<Change>

// `saved` is what the model's file has, and `values` is that with the trials made. Each entry's
// visibility is worked out once, since the screens compare all of them.
pub type Model {
  pub readonly name: Text,
  pub readonly saved: Frozen<Values>,
  pub readonly trials: List<Trial>,
  pub readonly values: Frozen<Values>,
  pub readonly is_tried: Bool,
  visibilities: List<Visibility>,
}
  // The values follow from the file and the trials alone, so one that's undone leaves no trace.
  claim every id: SettingId {
    @values.get(id) == value_after(@saved, @trials.flat_map(trial => trial), id)
  }

  claim @is_tried == (@values.value != @saved.value)

// The model's stored visibilities are the ones that its values give in these menus.
pub spec fn Model.is_for(self, setup: Setup) -> Bool {
  @visibilities.size == setup.entries.size and every id: EntryId {
    if @visibilities.get(Int(id)) is some(stored) { stored == verdict(setup, id, @values) }
  }
}

// Takes each model's name and saved values.
pub fn Fleet.new(take setup: Setup, take saved: List<(Text, Values)>) -> Fleet {
  claim result.models.map(model => (model.name, model.values.value)) == old saved
  claim every model in result.models { model.trials.is_empty() }

  var models = List<Frozen<Model>>()
  for (name, values) in take saved {
    models.push(Frozen.of(Model.new(name, Frozen.of(values), [], setup)))
  }

  Fleet { setup: Frozen.of(setup), models }
}

fn Model.new(
  name: Str,
  take saved: Frozen<Values>,
  take trials: List<Trial>,
  setup: Setup,
) -> Model {
  claim result.is_for(setup)

  made = trials.flat_map(trial => trial)
  values = if made.is_empty() { saved } else { Frozen.of(changes.applied(saved, made)) }
  visibilities = List.filled_by(setup.entries.size, at => visibility.of(setup, EntryId(at), values))
  Model { name, is_tried: values.value != saved.value, saved, trials, values, visibilities }
}

// Nothing differs between the two fleets but one model's trials, and what follows from those.
pub spec fn is_same_but_for_trials(a: Fleet, b: Fleet, id: ModelId) -> Bool {
  identical(a.setup, b.setup) and a.models.size == b.models.size and every at, model in a.models {
    other = b.models[at]
    model.name == other.name
      and identical(model.saved, other.saved)
      and (at == Int(id) or identical(model, other))
  }
}

// A trial that changes nothing is no trial.
pub fn Fleet.try_out(edit self, id: ModelId, trial: Trial) {
  claim is_same_but_for_trials(old self, self, id)
  claim @models[id].trials
    == if changes.applied(old @models[id].values, trial) == old @models[id].values.value {
      old @models[id].trials
    } else {
      old @models[id].trials + [trial]
    }

  claim every setting: SettingId {
    @models[id].values.get(setting) == value_after(old @models[id].values, trial, setting)
  }

  model = @models[id]
  proof changes.changes_add_up(
    model.saved,
    model.trials.flat_map(made => made),
    model.values,
    trial,
  )
  if changes.applied(model.values, trial) != model.values.value {
    @set_trials(id, model.trials + [trial])
  }
}

pub fn Fleet.undo_trial(edit self, id: ModelId) {
  claim is_same_but_for_trials(old self, self, id)
  claim @models[id].trials == (old @models[id].trials)[..max(old @models[id].trials.size - 1, 0)]

  var trials = @models[id].trials
  if trials.pop() is not none { @set_trials(id, trials) }
}

fn Fleet.set_trials(edit self, id: ModelId, take trials: List<Trial>) {
  @models[id] = Frozen.of(Model.new(@models[id].name, @models[id].saved, trials, @setup))
}

// Once a trial is undone, the model has the trials that it had before, and so all the same answers.
pub proof fn undoing_leaves_no_trace(setup: Setup, before: Model, after: Model, id: EntryId) {
  require identical(before.saved, after.saved), before.trials == after.trials
  claim every setting: SettingId { before.values.get(setting) == after.values.get(setting) }
  claim verdict(setup, id, before.values) == verdict(setup, id, after.values)

  visibility.same_parts_same_verdict(setup, id, before.values, after.values)
}

pub fn Model.visibility(self, id: EntryId) -> Visibility { @visibilities[Int(id)] }

// The entry has one visibility on some model, and another on some other.
pub spec fn differs(fleet: Fleet, id: EntryId) -> Bool {
  any a in fleet.models {
    any b in fleet.models {
      verdict(fleet.setup, id, a.values) != verdict(fleet.setup, id, b.values)
    }
  }
}

pub fn Fleet.visibility_differs(self, id: EntryId) -> Bool {
  claim result == differs(self, id)

  @models.any(model => model.visibility(id) != @models[0].visibility(id))
}

pub fn Fleet.value_differs(self, id: SettingId) -> Bool {
  claim result == any a in @models {
    any b in @models { a.values.get(id) != b.values.get(id) }
  }

  @models.any(model => model.values.get(id) != @models[0].values.get(id))
}
