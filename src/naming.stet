// Names each model after its file's path, so that no two can be mistaken for each other.
import extra/tui { Frame, Style }

// Two models have names that differ only in what the screen can't show.
pub data Clash { message: Text }

// Returns a name for each path's model, or fails if two of them clash.
pub fn distinct_names(paths: [Text]) -> List<Text> {
  names = model_names(paths)
  (a, b) = find_clash(paths, names) else return names
  reason = "unreadable characters give {paths[a]} and {paths[b]} the same name on screen"
  fail Clash { message: "models {a + 1} and {b + 1} need renaming: {reason}" }
}

// Returns the short names, unless two paths would get the same one.
fn model_names(paths: [Text]) -> List<Text> {
  // What's said of one model can't be taken to be about another.
  claim result.size == paths.size
  claim every a in 0..paths.size {
    every b in 0..paths.size {
      if paths[a] != paths[b] { result[a] != result[b] }
    }
  }

  names = paths.map(path => short_name(path, paths))
  for a in 0..paths.size {
    for b in 0..paths.size {
      if paths[a] != paths[b] and names[a] == names[b] {
        return paths.map(path => long_name(path, paths))
      }
    }
  }

  names
}

fn file_name(path: Str) -> Str {
  (whole, name) = path.cut_last('/')
  name else whole
}

fn file_stem(path: Str) -> Text {
  whole = file_name(path)
  (stem, _) = whole.cut_last('.')
  if stem.is_empty() { whole } else { stem }
}

// Returns all that comes before the last slash, which is nothing if there's no slash.
fn folders_of(path: Str) -> Str { path[..path.find_last('/') else 0] }

// Names a model after its file, or by its whole path if that would be ambiguous.
fn long_name(path: Text, all_paths: [Text]) -> Text {
  stem = file_stem(path)
  is_ambiguous =
    all_paths.any(other => other != path and (file_stem(other) == stem or other == stem))
  if is_ambiguous { path } else { stem }
}

// The same, but files with the same name lose what their paths share. This may be another's name.
fn short_name(path: Text, all_paths: [Text]) -> Text {
  stem = file_stem(path)
  alike = all_paths.filter(other => file_stem(other) == stem)
  if alike.all(other => other == path) { return long_name(path, all_paths) }

  var common: Str = path
  for other in alike { common = common.common_prefix(other) }
  start = if common.find_last('/') is some(slash) { slash + 1 } else { 0 }

  drops_file = all_paths.all(other => file_name(other) == file_name(path))
    and alike.all(other => not folders_of(other[start..]).is_empty())
  if drops_file { folders_of(path[start..]) } else { path[start..] }
}

// Returns the positions of two different paths whose names look the same, though not if both of
// those are readable.
fn find_clash(paths: [Text], names: [Text]) -> (Size, Size)? {
  looks = names.map(name => look_of(name))
  for second in 0..paths.size {
    for first in 0..second {
      if looks[first].clashes_with(looks[second]) and paths[first] != paths[second] {
        return (first, second)
      }
    }
  }

  none
}

// The words of a name as they're drawn in a title, a label and a paragraph, which each treat a line
// break differently. The gaps are left out, since a tab's width depends on where the name stands.
data Look { is_readable: Bool, in_title: Words, in_label: Words, in_paragraph: Words }

type Words = List<Text>

fn Look.clashes_with(self, other: Look) -> Bool {
  not (@is_readable and other.is_readable)
    and (@in_title == other.in_title
      or @in_label == other.in_label
      or @in_paragraph == other.in_paragraph)
}

fn look_of(name: Str) -> Look {
  // In a paragraph, a line break is a gap. So is a tab, and an accent after either isn't drawn.
  var unbroken = Text()
  for char in name.chars {
    unbroken.push_char(if char.is_unsafe_to_print() and char.is_space() { '\t' } else { char })
  }

  Look {
    is_readable: not name.chars.any(char => char.is_unsafe_to_print()),
    in_title: drawn_words(name),
    in_label: drawn_words(tui.without_line_break(name)),
    in_paragraph: drawn_words(unbroken),
  }
}

fn drawn_words(text: Str) -> Words {
  var frame = Frame.new((tui.display_width(text), 1))
  frame.put(0, 0, text, Style {})
  frame.text().words().map(word => copy word)
}
