// What the description and the saved settings have in common: they're read a line at a time.
import scan { Scanner }

// Something that's wrong in a file.
pub data Mistake { line: Int, message: Text }

// Returns a file's bytes as text.
pub fn decode(bytes: [u8]) -> Str {
  if bytes.utf8() is some(text) { return text }

  index = bytes.split('\n').list().find_where(line => line.utf8() is none)
    else panic("lines of UTF-8 join into UTF-8")
  fail Mistake { line: index + 1, message: "this line isn't UTF-8 text" }
}

// Calls `read_line` with the number of each line that has more than a comment, and a scanner at the
// start of that line.
pub fn for_each(text: Str, read_line: fn(Int, edit Scanner) fails scan.ParseError) {
  for index, line in text.trim_prefix("\u{feff}").lines() {
    // An editor may show a lone CR as a line break, so a comment mustn't swallow what follows one.
    if line.trim_end().has('\r') {
      fail Mistake { line: index + 1, message: "end lines with LF or CR LF, not with CR alone" }
    }

    if line.is_blank() or line.trim_start().starts_with("#") { continue }

    var input = scan.new(line, scan.Comments { line: "#" })
    read_line(index + 1, edit input) catch e {
      fail Mistake { line: index + 1, message: e.message }
    }

    if input.skip_to_token() is not none {
      fail Mistake { line: index + 1, message: "didn't expect `{input.rest}`" }
    }
  }
}
