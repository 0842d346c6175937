// Why a sentence has every phrase that its pieces have, and why the responsible settings are
// enough.
part of explanation

proof fn longer_text_contains(before: [u8], text: [u8], after: [u8], phrase: [u8]) {
  require text.contains(phrase)
  claim (before + text + after).contains(phrase)

  prove every at in 0..=text.size {
    if appears_at(text, phrase, at) { appears_at(before + text + after, phrase, before.size + at) }
  }
}

proof fn join_contains(pieces: [[u8]], separator: [u8], phrase: [u8]) {
  require any piece in pieces { piece.contains(phrase) }
  claim pieces.join(separator).contains(phrase)
  decreases pieces.size

  if pieces.size == 1 { return }

  (rest, last) = (pieces[..pieces.size - 1], pieces[pieces.size - 1])
  if last.contains(phrase) {
    longer_text_contains(rest.join(separator) + separator, last, [], phrase)
  } else {
    join_contains(rest, separator, phrase)
    longer_text_contains([], rest.join(separator), separator + last, phrase)
  }
}

proof fn same_settings_same_answers(parts: [Comparison], values: Values, settings: [SettingId]) {
  require every part in parts {
    every setting: SettingId {
      if turns_on(part, values, setting) { settings.has(setting) }
    }
  }

  claim every other: Values {
    if (every part in parts { part.truth(values) != :unknown })
        and every setting in settings { other.get(setting) == values.get(setting) } {
      come_out_alike(parts, values, other)
    }
  }

  prove every part in parts {
    if part.truth(values) != :unknown {
      (if part.left is :setting(left) { turns_on(part, values, left) and settings.has(left) })
        and (if part.right is :setting(right) {
          turns_on(part, values, right) and settings.has(right)
        })
    }
  }
}
