// Notices a model's file that may have been cut short, as from `16` to `1`, and warns of it.
import ./condition_parser { word_bytes }

pub data CutFile { path: Text, last_line: Int }

// Takes a text that loads as a model, and returns none unless its very last character is part of a
// value.
pub fn detect(path: Str, text: Str) -> CutFile? {
  (whole, after_break) = text.cut_last('\n')
  line = after_break else whole
  if line.has('#') or not word_bytes.has(try line.bytes.last()) { return none }
  CutFile { path, last_line: text.count("\n") + 1 }
}

// Names the first file, and counts the rest.
pub fn warning(files: [CutFile]) -> Text? {
  CutFile { path, last_line } = try files.first()
  first = "Warning: {path} may have been cut short, since line {last_line} has no line ending."
  if files.size == 1 { return first }
  "{first} So may {(files.size - 1).with_noun("other", "others")}."
}
