// Why a text has every phrase that its pieces have.
import unicode

pub proof fn longer_text_contains(before: [u8], text: [u8], after: [u8], phrase: [u8]) {
  require text.contains(phrase)
  claim (before + text + after).contains(phrase)

  prove every at in 0..=text.size {
    if appears_at(text, phrase, at) { appears_at(before + text + after, phrase, before.size + at) }
  }
}

pub proof fn join_contains(pieces: [[u8]], separator: [u8], phrase: [u8]) {
  require any piece in pieces { piece.contains(phrase) }
  claim pieces.join(separator).contains(phrase)
  decreases pieces.size

  if pieces.size == 1 { return }

  (rest, last) = (pieces[..pieces.size - 1], pieces[pieces.size - 1])
  if last.contains(phrase) {
    longer_text_contains(rest.join(separator) + separator, last, [], phrase)
  } else {
    join_contains(rest, separator, phrase)
    longer_text_contains([], rest.join(separator), separator + last, phrase)
  }
}

pub proof fn folding_keeps_start(start: Str, rest: Str) {
  claim unicode.fold_full_spec(utf8_chars(start + rest))
    == unicode.fold_full_spec(utf8_chars(start)) + unicode.fold_full_spec(utf8_chars(rest))

  utf8_chars_join(start, rest)
  folding_joins(utf8_chars(start), utf8_chars(rest))
}

proof fn folding_joins(a: [Int], b: [Int]) {
  claim unicode.fold_full_spec(a + b) == unicode.fold_full_spec(a) + unicode.fold_full_spec(b)
  decreases a.size

  if a.size > 0 { folding_joins(a[1..], b) }
}
