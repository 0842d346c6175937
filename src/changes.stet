// Changes to a model's values, as a trial or a step makes them.
import ./condition { Values }
import ./setup { SettingId }

// `value` is none to make the setting's value missing.
pub data Change { setting: SettingId, value: Int? }

// A setting has the value that its last change gave it.
pub spec fn value_after(values: Values, changes: [Change], id: SettingId) -> Int? {
  last = changes.last() else return values.get(id)
  if last.setting == id { last.value } else { value_after(values, changes[..changes.size - 1], id) }
}

pub fn value_in(values: Values, changes: [Change], id: SettingId) -> Int? {
  last = changes.last_where(change => change.setting == id) else return values.get(id)
  last.value
}

pub fn Change.apply(self, edit values: Values) {
  claim every id: SettingId {
    values.get(id) == if id == @setting { @value } else { (old values).get(id) }
  }

  if @value is some(value) { values[@setting] = value } else { _ = values.swap_remove(@setting) }
}

pub fn applied(values: Values, changes: [Change]) -> Values {
  claim every id: SettingId { result.get(id) == value_after(values, changes, id) }

  var after = values
  for at, change in changes {
    invariant every id: SettingId { after.get(id) == value_after(values, changes[..at], id) }

    change.apply(edit after)
  }

  after
}
