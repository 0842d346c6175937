import ./samples

const sample = """
  # A comment
  menu "Boot"  # another
    hide if lan == absent  # declared below
    option delay "Delay on the 14\\" #1": 0..0x1E
      help "Seconds"
      help "to wait."
      gray if locked == yes
      hide if false

    menu "Network"
        action "Boot now"
  action "Exit"
  fact lan "Network port": absent, fitted
  variable locked "Lock": no, yes
  """

fn mistake_in(text: Str) -> Text {
  _ = parse(text) catch e { return "{e.line}: {e.message}" }
  "none"
}

test "indenting puts entries in menus" {
  entries = parse(sample).entries
  expect entries.map(entry => entry.title)
    == ["Boot", `Delay on the 14" #1`, "Network", "Boot now", "Exit"]
  expect entries.map(entry => entry.menu) == [none, EntryId(0), EntryId(0), EntryId(2), none]
  expect entries[1].kind == :option(SettingId(0)) and entries[1].help == "Seconds to wait."
}

test "rules keep their owner, effect, text and line" {
  rules = parse(sample).entries
    .map(entry => entry.rules.map(rule => "{rule.line} {rule.effect} {rule.text}"))
  expect rules[0] == ["3 hide lan == absent"]
  expect rules[1] == ["7 gray locked == yes", "8 hide false"]
}

test "options, facts and variables are all settings" {
  expect parse(sample).settings.map(setting => (setting.source, setting.domain.describe()))
    == [(:option(EntryId(1)), "0..30"), (:fact, "absent, fitted"), (:variable, "no, yes")]
}

test "a file from a Windows editor reads the same" {
  expect parse("\u{feff}" + sample.replace("\n", "\r\n")) == parse(sample)
}

test "a mistake is reported with its line" {
  (text, message) = each(
    (`mnu "B"`, "expected menu, option, action, fact, variable, hide, gray or help"),
    (`menu B`, "expected text in double quotes"),
    (`menu "B`, "the closing quote is missing"),
    (`menu " "`, "there's nothing between the quotes"),
    (`menu "B" now`, "didn't expect `now`"),
    ("\tmenu \"B\"", "indent with spaces, not tabs"),
    ("\x0c  action \"B\"", "indent with spaces, not form feeds"),
    ("# note\r    hide if true", "end lines with LF or CR LF, not with CR alone"),
    ("\r  action \"B\"", "end lines with LF or CR LF, not with CR alone"),
    (` menu "B"`, "this doesn't line up with any line above it"),
    (`    menu "B"`, "only a menu has entries under it"),
    (`  fact f "F": a`, "a fact is in no menu, so don't indent it"),
    (`hide if true`, "indent `hide` directly under the menu, option or action that it's for"),
    (`  gray if true`, "indent `gray` directly under the menu, option or action that it's for"),
    (`    hide true`, "expected `if` after `hide`"),
    (`    hide if y == 1`, "there's no setting named `y`"),
    (`fact x "F": a`, "there's already a setting named `x`"),
    (`fact 9 "F": a`, "expected a name that starts with a letter"),
    (`fact or "F": a`, "`or` has a meaning in conditions, so it can't be a name"),
    (`fact f "F"`, "expected `:` and the values after the title"),
    (`fact f "F": a,`, "expected choices such as `off, on`, or a range such as `0..9`"),
    (`fact f "F": a, b, a`, "`a` is listed twice"),
    (`fact f "F": 1..z`, "expected a number on each side of `..`"),
    (`fact f "F": 2..1`, "2 is above 1"),
  )
  expect mistake_in("menu \"A\"\n  option x \"X\": 0..1\n{text}") == "3: {message}"
}

fn title_of(quoted: Str) -> Text { parse("menu {quoted}").entries[0].title }

test title_of {
  `"EFI\\"`          => `EFI\`
  `"a\\\"b"`         => `a\"b`
  `"a\\\\"`          => `a\\`
  `"\\server\share"` => `\\server\share`
  `"14\" panel"`     => `14" panel`
}

test "a help text can end in a backslash, but a lone one still escapes the quote" {
  expect parse("menu \"M\"\n" + ` help "Looks in \EFI\BOOT\\"`).entries[0].help
    == `Looks in \EFI\BOOT\`
  expect mistake_in("menu \"M\"\n" + `menu "EFI\"`) == "2: the closing quote is missing"
}

// Doubles each backslash that has only others between it and a quote, and escapes each quote.
fn in_quotes(text: Str) -> Text {
  var written = `"`, is_before_quote = true
  for char in text.char_list().reversed() {
    is_before_quote = char == '"' or (char == '\\' and is_before_quote)
    written.insert(0, if is_before_quote { "\\{char}" } else { "{char}" })
  }

  `"` + written
}

test "any backslashes and quotes can be written in quotes, and are read back as they were" {
  var text = ""
  for _ in 0..each(1..=5) { text.add(each(`\`, `"`, "#")) }
  quoted = in_quotes(text)
  entry = parse("option o {quoted}: a, b\n  help {quoted} # \"note\"").entries[0]
  expect entry.title == text and entry.help == text
}

fn out_of_range(number: Str) -> Text {
  "`{number}` is out of range: numbers go from -9223372036854775808 to 9223372036854775807"
}

fn with_range(range: Str) -> Text { "menu \"M\"\n  option base \"Base Address\": {range}" }

fn with_comparison(comparison: Str) -> Text {
  "{with_range("0..0x7FFFFFFFFFFFFFFF")}\n  action \"Go\"\n    hide if {comparison}"
}

test "a range with a number that's out of range says so" {
  (range, number) = each(
    ("0..0xFFFFFFFFFFFFFFFF", "0xFFFFFFFFFFFFFFFF"),
    ("0..9223372036854775808", "9223372036854775808"),
    ("-9223372036854775809..0", "-9223372036854775809"),
    ("zz..0x8000000000000000", "0x8000000000000000"),
  )
  expect mistake_in(with_range(range)) == "2: {out_of_range(number)}"
}

test "a comparison with a number that's out of range says so" {
  expect mistake_in(with_comparison("base == 0xFFFFFFFFFFFFFFFF"))
    == "4: {out_of_range("0xFFFFFFFFFFFFFFFF")}"
}

test "text that isn't a number isn't called out of range, however it starts" {
  word = each("0xZZ", "0x", "-", "-0x1", "99999999999999999999z", "0xFFFFFFFFFFFFFFFFFZ")
  expect mistake_in(with_range("0..{word}")) == "2: expected a number on each side of `..`"
  expect mistake_in(with_comparison("base == {word}"))
    == "4: compare `base` with a number, or with a setting that holds one"
}

test "the widest range is read exactly" {
  expect parse(with_range("-9223372036854775808..9223372036854775807")).settings[0].domain
    == :range(Int.min_value(), Int.max_value())
}

fn hex_digits(number: i128) -> Text {
  last = Int(number % 16).hex(1)
  if number < 16 { last } else { hex_digits(number / 16) + last }
}

// Returns a number that's near a limit of 64 bits, or near where it would wrap around to 0.
fn near_a_limit(step: i8) -> i128 { i128(each(-4..=4)) * (i128(Int.max_value()) + 1) + step }

test "a number is read exactly or called out of range, wherever it is" (
  anywhere: i128,
  step: i8,
  zeros: u8,
) {
  number = if each(true, false) { near_a_limit(step) } else { anywhere }
  padding = "0".repeat(zeros % 32)
  word = if number < 0 {
    "-{padding}{number.text()[1..]}"
  } else {
    each("{padding}{number}", "0x{padding}{hex_digits(number)}")
  }

  as_low = with_range("{word}..9223372036854775807")
  as_high = with_range("-9223372036854775808..{word}")
  compared = with_comparison("not (true and base < {word})")
  if Int.of(number) is some(exact) {
    expect parse(as_low).settings[0].domain == :range(exact, Int.max_value())
    expect parse(as_high).settings[0].domain == :range(Int.min_value(), exact)
    expect parse(compared).entries[2].rules[0].condition.comparisons()[1].right == :constant(exact)
  } else {
    expect mistake_in(as_low) == "2: {out_of_range(word)}"
    expect mistake_in(as_high) == "2: {out_of_range(word)}"
    expect mistake_in(compared) == "4: {out_of_range(word)}"
  }
}

test "a bad line is never skipped, wherever it is" {
  bad = each("oops", "  oops", `menu "M" oops`, "    hide oops", "  help")
  ending = each("\n", "\r\n")
  for at in 0..=samples.menus.lines().size {
    text = samples.with_line(samples.menus, at, bad, ending)
    expect mistake_in(text).starts_with("{at + 1}: ")
  }
}

// Conditions are read last, so each bad one has a good indent, to be the file's only mistake.
test "a bad condition is never skipped, whichever entry it's on" {
  bad = each("hide if oops", "gray if true oops", "hide if")
  for at, line in samples.menus.lines() {
    if line.words().first() is not some("menu" | "option" | "action") { continue }

    indent = " ".repeat(line.size - line.trim_start().size + 2)
    text = samples.with_line(samples.menus, at + 1, indent + bad, "\n")
    expect mistake_in(text).starts_with("{at + 2}: ")
  }
}

expect mistake_in("# nothing") == "1: there are no menus or options"

expect mistake_in("fact f \"F\": a\n  hide if true")
  == "2: only a menu, an option or an action has lines under it"

test "a damaged description never causes a panic" (at: u16, removed: u8, added: Text) {
  start = at % sample.size
  _ = mistake_in("{sample[..start]}{added}{sample[min(start + removed % 8, sample.size)..]}")
}
