// Why a title's words are still there when it's folded together with a name.
part of search

proof fn folding_keeps_start(start: Str, rest: Str) {
  claim unicode.fold_full_spec(utf8_chars(start + rest))
    == unicode.fold_full_spec(utf8_chars(start)) + unicode.fold_full_spec(utf8_chars(rest))

  folding_joins(utf8_chars(start), utf8_chars(rest))
}

proof fn folding_joins(a: [Int], b: [Int]) {
  claim unicode.fold_full_spec(a + b) == unicode.fold_full_spec(a) + unicode.fold_full_spec(b)
  decreases a.size

  if a.size > 0 { folding_joins(a[1..], b) }
}
