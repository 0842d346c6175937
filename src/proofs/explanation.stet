// Why the responsible settings are enough to keep an entry hidden.
part of explanation

proof fn same_settings_same_answers(parts: [Comparison], values: Values, settings: [SettingId]) {
  require every part in parts {
    every setting: SettingId {
      if turns_on(part, values, setting) { settings.has(setting) }
    }
  }

  claim every other: Values {
    if (every part in parts { part.truth(values) != :unknown })
        and every setting in settings { other.get(setting) == values.get(setting) } {
      come_out_alike(parts, values, other)
    }
  }
}
