// Reads a description of the setup menus. README.md has its format.
import scan { Scanner }
import unicode
import ./condition_parser { Scope, keywords, number_in, word_bytes }
import ./setup { Domain, Effect, Entry, EntryId, Kind, Rule, Setting, SettingId, Setup, Source }
import ./source_lines { Mistake }

// A line that later lines may be indented under. `entry` is none for a fact, a variable, a rule or
// a help text, which can't have any.
type OpenLine { indent: Size, entry: EntryId? }

// Conditions are parsed last, since one may read a setting that's declared below it.
type PendingRule { owner: EntryId, effect: Effect, text: Text, line: Int }

type Reader {
  settings: List<Setting> = [],
  ids: Map<Text, SettingId> = Map(),
  entries: List<Entry> = [],
  rules: List<PendingRule> = [],
  open_lines: List<OpenLine> = [],
}

pub fn parse(text: Str) -> Setup {
  var reader = Reader {}
  source_lines.for_each(text, (line, edit input) => reader.read_line(line, edit input))

  Reader { settings, ids, rules, .. } = reader
  var entries = take reader.entries
  if entries.is_empty() {
    fail Mistake { line: 1, message: "there are no menus or options" }
  }

  for rule in rules {
    condition = condition_parser.parse(rule.text, Scope { settings, ids }) catch e {
      fail Mistake { line: rule.line, message: e.message }
    }

    entries[Int(rule.owner)].rules.push(Rule {
      effect: rule.effect,
      condition,
      text: rule.text,
      line: rule.line,
    })
  }

  Setup { settings, entries }
}

fn Reader.read_line(edit self, line: Int, edit input: Scanner) {
  indent = input.eat_while(" ").size
  if input.eat("\t") { fail input.error("indent with spaces, not tabs") }
  if input.eat("\x0c") { fail input.error("indent with spaces, not form feeds") }

  parent = @parent_at(indent, input)
  keyword = input.eat_word(word_bytes)
  var entry: EntryId? = none
  match keyword {
    "menu" => entry = @add_entry(read_quoted(edit input), :menu, parent, input)
    "action" => entry = @add_entry(read_quoted(edit input), :action, parent, input)
    "option" => {
      id = @read_setting(:option(EntryId(@entries.size)), edit input)
      entry = @add_entry(@settings[Int(id)].title, :option(id), parent, input)
    }
    "fact" | "variable" => {
      if parent is not none {
        fail input.error("a {keyword} is in no menu, so don't indent it")
      }

      _ = @read_setting(if keyword == "fact" { :fact } else { :variable }, edit input)
    }
    "hide" | "gray" => {
      owner = @owner(parent, keyword, input)
      if not input.eat_keyword("if", word_bytes) {
        fail input.error("expected `if` after `{keyword}`")
      }

      effect: Effect = if keyword == "hide" { :hide } else { :gray }
      @rules.push(PendingRule { owner, effect, text: input.eat_until('#').trim(), line })
    }
    "help" => {
      owner = @owner(parent, keyword, input)
      edit help = @entries[Int(owner)].help
      if not help.is_empty() { help.push(' ') }
      help.add(read_quoted(edit input))
    }
    else => fail input.error("expected menu, option, action, fact, variable, hide, gray or help")
  }

  @open_lines.push(OpenLine { indent, entry })
}

// Closes the lines that one with this indent ends, and returns the entry that it's under.
fn Reader.parent_at(edit self, indent: Size, input: Scanner) -> EntryId? {
  var sibling_indent: Size? = none
  while @open_lines.last() is some(last) and last.indent >= indent {
    sibling_indent = last.indent
    _ = @open_lines.pop()
  }

  if sibling_indent is some(other) and other != indent {
    fail input.error("this doesn't line up with any line above it")
  }

  above = try @open_lines.last()
  if above.entry is none {
    fail input.error("only a menu, an option or an action has lines under it")
  }

  above.entry
}

// Returns the entry that a rule or a help text belongs to. One that came after a menu's entries
// was probably meant for the last of them, and would hide the whole menu, so it's refused.
fn Reader.owner(self, parent: EntryId?, keyword: Str, input: Scanner) -> EntryId {
  if parent is some(id) and Int(id) == @entries.size - 1 { return id }
  fail input.error("indent `{keyword}` directly under the menu, option or action that it's for")
}

fn Reader.add_entry(edit self, title: Str, kind: Kind, menu: EntryId?, input: Scanner) -> EntryId {
  if menu is some(id) and @entries[Int(id)].kind is not :menu {
    fail input.error("only a menu has entries under it")
  }

  @entries.push(Entry { title, kind, menu })
  EntryId(@entries.size - 1)
}

// Reads `name "Title": domain`.
fn Reader.read_setting(edit self, source: Source, edit input: Scanner) -> SettingId {
  name = input.eat_word(word_bytes)
  if not (name.get(0) is some(first) and first.is_letter()) {
    fail input.error("expected a name that starts with a letter")
  }

  if keywords.has(name) {
    fail input.error("`{name}` has a meaning in conditions, so it can't be a name")
  }

  if @ids.has(name) { fail input.error("there's already a setting named `{name}`") }

  title = read_quoted(edit input)
  if not input.eat_token(":") {
    fail input.error("expected `:` and the values after the title")
  }

  id = SettingId(@settings.size)
  @settings.push(Setting { name, title, domain: read_domain(edit input), source })
  @ids[name] = id
  id
}

fn read_domain(edit input: Scanner) -> Domain {
  first = input.eat_word(word_bytes)
  if input.eat_token("..") {
    last = input.eat_word(word_bytes)
    (some(low), some(high)) = (number_in(first, input), number_in(last, input))
      else fail input.error("expected a number on each side of `..`")
    if low > high { fail input.error("{low} is above {high}") }
    return :range(low, high)
  }

  var names = Set<Text>(), name = first
  loop {
    if name.is_empty() {
      fail input.error("expected choices such as `off, on`, or a range such as `0..9`")
    }

    if names.has(name) { fail input.error("`{name}` is listed twice") }
    names.add(name)
    if not input.eat_token(",") { return :choices(names.keys()) }
    name = input.eat_word(word_bytes)
  }
}

// Reads text in double quotes. It's kept in NFC, as a search's query is, so that it doesn't matter
// how an accent was encoded.
fn read_quoted(edit input: Scanner) -> Text {
  if not input.eat_token(`"`) { fail input.error("expected text in double quotes") }

  var text = Text()
  while not input.eat(`"`) {
    backslashes = input.eat_while("\\")
    if backslashes.is_empty() {
      text.push_char(input.next() else fail input.error("the closing quote is missing"))
    } else if input.rest.starts_with(`"`) {
      // Before a quote, each pair is one backslash, and one that's left over escapes the quote.
      text.add(backslashes[..backslashes.size / 2])
      if backslashes.size % 2 == 1 and input.eat(`"`) { text.push('"') }
    } else {
      text.add(backslashes)
    }
  }

  if text.is_blank() { fail input.error("there's nothing between the quotes") }
  unicode.nfc(text)
}
