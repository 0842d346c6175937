// Finds models whose names differ only in what the screen can't show.
import extra/tui { Frame, Style }

// The words of a name as they're drawn in a title, a label and a paragraph, which each treat a line
// break differently. The gaps are left out, since a tab's width depends on where the name stands.
data Look { is_readable: Bool, in_title: Words, in_label: Words, in_paragraph: Words }

type Words = List<Text>

// Returns the positions of two different paths whose names look the same, though not if both of
// those are readable.
pub fn find(paths: [Text], names: [Text]) -> (Size, Size)? {
  looks = names.map(name => look_of(name))
  for second in 0..paths.size {
    for first in 0..second {
      if looks[first].clashes_with(looks[second]) and paths[first] != paths[second] {
        return (first, second)
      }
    }
  }

  none
}

fn Look.clashes_with(self, other: Look) -> Bool {
  not (@is_readable and other.is_readable)
    and (@in_title == other.in_title
      or @in_label == other.in_label
      or @in_paragraph == other.in_paragraph)
}

fn look_of(name: Str) -> Look {
  // In a paragraph, a line break is a gap. So is a tab, and an accent after either isn't drawn.
  var unbroken = Text()
  for char in name.chars {
    unbroken.push_char(if char.is_unsafe_to_print() and char.is_space() { '\t' } else { char })
  }

  Look {
    is_readable: not name.chars.any(char => char.is_unsafe_to_print()),
    in_title: drawn_words(name),
    in_label: drawn_words(tui.without_line_break(name)),
    in_paragraph: drawn_words(unbroken),
  }
}

fn drawn_words(text: Str) -> Words {
  var frame = Frame.new((tui.display_width(text), 1))
  frame.put(0, 0, text, Style {})
  frame.text().words().map(word => copy word)
}
