// Changes to a model's values, as a trial or a step makes them.
import ./condition { Values }
import ./setup { SettingId }

// `value` is none to make the setting's value missing.
pub data Change { setting: SettingId, value: Int? }

// A setting has the value that its last change gave it.
pub spec fn value_after(values: Values, changes: [Change], id: SettingId) -> Int? {
  last = changes.last() else return values.get(id)
  if last.setting == id { last.value } else { value_after(values, changes[..changes.size - 1], id) }
}

pub fn value_in(values: Values, changes: [Change], id: SettingId) -> Int? {
  claim result == value_after(values, changes, id)

  var value: Int? = values.get(id)
  for change in changes {
    if change.setting == id { value = change.value }
  }

  value
}

pub fn Change.apply(self, edit values: Values) {
  claim every id: SettingId {
    values.get(id) == if id == @setting { @value } else { (old values).get(id) }
  }

  if @value is some(value) { values[@setting] = value } else { _ = values.swap_remove(@setting) }
}

pub fn applied(values: Values, changes: [Change]) -> Values {
  claim every id: SettingId { result.get(id) == value_after(values, changes, id) }

  var after = values
  for change in changes { change.apply(edit after) }

  after
}

// Changes add up: it's the same whether they're made all at once, or one list after the other.
pub proof fn changes_add_up(values: Values, first: [Change], between: Values, second: [Change]) {
  require every id: SettingId { between.get(id) == value_after(values, first, id) }
  claim every id: SettingId {
    value_after(values, first + second, id) == value_after(between, second, id)
  }

  decreases second.size

  if second.size > 0 {
    changes_add_up(values, first, between, second[..second.size - 1])
  }
}
