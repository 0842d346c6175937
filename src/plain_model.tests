// A plain model of SPEC.md's rules, for small generated setups. Each setup is written out as text
// for the program to read, so the parsers are covered too. The model calls none of the program's
// code.
import ./fleet { Fleet }
import ./samples
import ./setup { SettingId }

pub const setting_count = 4
pub const entry_count = 5
pub const model_count = 3

// s0, s1 and s2 are numbers, and s3 has choices.
const with_choices = 3

// Ranges lie within -3..5. A condition may name a number outside its setting's range.
type Low = Int where -3 <= it <= 1
type Step = Int where 0 <= it <= 4
type Constant = Int where -4 <= it <= 6
pub type Which = Int where 0 <= it < setting_count
type Numeric = Int where 0 <= it < with_choices
type Sign = Int where 0 <= it <= 5

const signs: List<Text> = ["==", "!=", "<", "<=", ">", ">="]

pub type Formula =
  | with_value(Which, Sign, Constant)
  | numbers(Numeric, Sign, Numeric)
  | fixed(Bool)
  | opposite(Formula)
  | both(Formula, Formula)
  | either(Formula, Formula)

// A setting holds `5 - fewer` values. If it's an option, its entry is the one with its number.
data Variable { source: Source, low: Low, fewer: Step }
type Source = option | variable | fact

// An entry is inside the one before it, unless it `climbs` back out of some menus.
data Item { climbs: Step, hide: Formula?, gray: Formula?, also_hide: Formula?, also_gray: Formula? }

// Each saved value is given by how far it is from its setting's lowest.
pub data World {
  variables: [Variable; setting_count],
  items: [Item; entry_count],
  steps: [[Step?; setting_count]; model_count],
}

pub type EntryNumber = Int where 0 <= it < entry_count
pub type Saved = [Int?; setting_count]
pub data PlainRule { owner: Int, effect: Text, formula: Formula, line: Int }
pub data PlainFix { which: Int, value: Int, outcome: Text }

// The shape of the menus

fn World.depth(self, entry: Int) -> Int {
  if entry == 0 { 0 } else { max(@depth(entry - 1) + 1 - @items[entry].climbs, 0) }
}

pub fn World.is_menu(self, entry: Int) -> Bool {
  entry + 1 < entry_count and @depth(entry + 1) > @depth(entry)
}

// Returns the menus around an entry, from the outermost, and then the entry.
pub fn World.trail(self, entry: Int) -> List<Int> {
  numbers(0, entry).filter(outer => numbers(outer + 1, entry).all(at => @depth(at) > @depth(outer)))
}

pub fn numbers(first: Int, last: Int) -> List<Int> {
  List.filled_by(max(last - first + 1, 0), at => first + at)
}

pub fn World.is_option(self, which: Int) -> Bool {
  which < setting_count and @variables[which].source == :option and not @is_menu(which)
}

pub fn World.path(self, entry: Int) -> Text { @trail(entry).map(at => "E{at}").join(" > ") }

// Returns the title, and then those of its menus, as a table has them.
pub fn World.title_and_menus(self, entry: Int) -> Text {
  (menus, title) = @path(entry).cut_last('>')
  if title is none { menus } else { "E{entry} {menus.trim()}" }
}

// Returns a setting's title and name.
pub fn World.heading(self, which: Int) -> Text {
  "{if @is_option(which) { "E" } else { "S" }}{which} (s{which})"
}

// Returns all the rules. Each entry is on a line of its own, with its rules below it.
fn World.rules(self) -> List<PlainRule> {
  var rules = List<PlainRule>()
  for owner, item in @items {
    for at, slot in [item.hide, item.gray, item.also_hide, item.also_gray] {
      formula = slot else continue
      effect = if at % 2 == 0 { "hide" } else { "gray" }
      rules.push(PlainRule { owner, effect, formula, line: owner + rules.size + 2 })
    }
  }

  rules
}

pub fn World.rules_around(self, entry: Int) -> List<PlainRule> {
  @rules().filter(rule => @trail(entry).has(rule.owner))
}

// Values

pub fn World.allowed(self, which: Int) -> List<Int> {
  low = if which == with_choices { 0 } else { @variables[which].low }
  numbers(low, low + 4 - @variables[which].fewer)
}

fn World.value_at(self, which: Int, step: Int) -> Int {
  allowed = @allowed(which)
  allowed[step.floor_mod(allowed.size)]
}

pub fn World.saved(self, model: Int) -> Saved {
  var saved: Saved = [none; setting_count]
  for which, slot in @steps[model] {
    if slot is some(step) { saved[which] = @value_at(which, step) }
  }

  saved
}

pub fn value_text(which: Int, value: Int?) -> Text {
  known = value else return "?"
  if which == with_choices { "c{known}" } else { "{known}" }
}

// Choices can only be equal or not, and only to one of themselves.
fn World.sign_and_value(self, which: Int, sign: Sign, constant: Constant) -> (Int, Int) {
  if which == with_choices { (sign % 2, @value_at(which, constant)) } else { (sign, constant) }
}

// The rules

// Truth is a number here: 0 is false, 1 is unknown and 2 is true.
fn compared(left: Int?, sign: Int, right: Int?) -> Int {
  (some(a), some(b)) = (left, right) else return 1
  answers = [a == b, a != b, a < b, a <= b, a > b, a >= b]
  if answers[sign] { 2 } else { 0 }
}

pub fn World.score(self, formula: Formula, saved: Saved) -> Int {
  match formula {
    :with_value(which, raw_sign, constant) => {
      (sign, value) = @sign_and_value(which, raw_sign, constant)
      compared(saved[which], sign, value)
    }
    :numbers(left, sign, right) => compared(saved[left], sign, saved[right])
    :fixed(holds) => if holds { 2 } else { 0 }
    :opposite(inner) => 2 - @score(inner, saved)
    :both(a, b) => min(@score(a, saved), @score(b, saved))
    :either(a, b) => max(@score(a, saved), @score(b, saved))
  }
}

// Returns the position in `visibility_names` that this rule would give an entry by itself.
fn World.severity(self, rule: PlainRule, saved: Saved) -> Int {
  score = @score(rule.formula, saved)
  if score > 0 and rule.effect == "hide" { score + 2 } else { score }
}

const visibility_names: List<Text> = ["shown", "maybe_grayed", "grayed", "maybe_hidden", "hidden"]

pub fn World.visibility(self, entry: Int, saved: Saved) -> Text {
  visibility_names[@rules_around(entry).map(rule => @severity(rule, saved)).max() else 0]
}

pub fn World.label(self, entry: Int, model: Int) -> Text { @label_for(entry, @saved(model)) }

pub fn World.label_for(self, entry: Int, saved: Saved) -> Text {
  labels = ["shown", "may be grayed", "grayed out", "may be hidden", "hidden"]
  labels[visibility_names.find(@visibility(entry, saved)) else panic("no such visibility")]
}

pub table predicate(visibility: Str) -> Str {
  "hidden"       => "is hidden"
  "maybe_hidden" => "may be hidden"
  "grayed"       => "is grayed out"
  "maybe_grayed" => "may be grayed out"
  else           => "is shown"
}

// Says where a setting is changed, if it can be.
pub fn World.whereabouts(self, which: Int, saved: Saved) -> Text {
  if @variables[which].source == :fact { return "a fact of the hardware" }
  if not @is_option(which) { return "in no menu" }

  visibility = @visibility(which, saved)
  if visibility == "shown" { "in {@path(which)}" } else { "its option {predicate(visibility)}" }
}

// A rule is to blame if it would give the entry its visibility all by itself.
pub fn World.blamed(self, entry: Int, saved: Saved) -> List<PlainRule> {
  visibility = @visibility(entry, saved)
  @rules_around(entry).filter(rule => visibility_names[@severity(rule, saved)] == visibility)
}

// Reads the settings' names out of the marked comparisons of the rules that are to blame.
pub fn World.responsible_settings(self, entry: Int, saved: Saved) -> List<Int> {
  var found = List<Int>()
  for rule in @blamed(entry, saved) {
    for piece in @written(rule.formula, saved).split_text("«").list()[1..] {
      (marked, _) = piece.cut_text("»")
      for which in 0..setting_count {
        is_beside_the_point = @score(rule.formula, saved) == 1 and saved[which] is not none
        if marked.contains("s{which}") and not is_beside_the_point { found.push_unique(which) }
      }
    }
  }

  found.sorted()
}

// Tries every value of every setting.
pub fn World.fixes(self, entry: Int, saved: Saved) -> List<PlainFix> {
  before = @visibility(entry, saved)
  var all = List<PlainFix>()
  for which, variable in @variables {
    if variable.source == :fact { continue }

    var cures = List<PlainFix>()
    for value in @allowed(which) {
      var trial = saved
      trial[which] = value
      outcome = @visibility(entry, trial)
      is_revealed = before.contains("hidden") and not outcome.contains("hidden")
      if is_revealed or (before != "shown" and outcome == "shown") {
        cures.push(PlainFix { which, value, outcome })
      }
    }

    if which != with_choices {
      if saved[which] is some(now) { cures.sort_by(cure => (cure.value - now).abs()) }
      cures.truncate(1)
    }

    all.append(cures)
  }

  all
}

// The files

// Has only the parentheses that it needs. `binding` is 1 inside an `and`, and 2 after a `not`. If
// it's given a model's values, it puts the comparisons that decide it in « and ».
pub fn World.written(self, formula: Formula, marking: Saved? = none, binding: Int = 0) -> Text {
  (open, close) = if marking is none { ("", "") } else { ("«", "»") }
  match formula {
    :with_value(which, raw_sign, constant) => {
      (sign, value) = @sign_and_value(which, raw_sign, constant)
      "{open}s{which} {signs[sign]} {value_text(which, value)}{close}"
    }
    :numbers(left, sign, right) => "{open}s{left}{signs[sign]}s{right}{close}"
    :fixed(holds) => "{open}{holds}{close}"
    :opposite(inner) => "not {@written(inner, marking, 2)}"
    :both(a, b) => bracketed(@sides(formula, [a, b], marking, 1).join(" and "), binding > 1)
    :either(a, b) => bracketed(@sides(formula, [a, b], marking, 0).join(" or "), binding > 0)
  }
}

fn World.sides(
  self,
  whole: Formula,
  sides: [Formula],
  marking: Saved?,
  binding: Int,
) -> List<Text> {
  sides.map(side => {
    agrees = marking is some(saved) and @score(side, saved) == @score(whole, saved)
    @written(side, if agrees { marking } else { none }, binding)
  })
}

fn bracketed(text: Str, is_needed: Bool) -> Text {
  if is_needed { "({text})" } else { text }
}

fn World.declaration(self, which: Int) -> Text {
  allowed = @allowed(which)
  if which == with_choices {
    return allowed.map(value => value_text(which, value)).join(", ")
  }

  "{allowed[0]}..{allowed[allowed.size - 1]}"
}

// Entry n is titled En. Facts and variables come last, below the conditions that read them.
pub fn World.description(self) -> Text {
  var text = ""
  for entry in 0..entry_count {
    indent = " ".repeat(@depth(entry))
    if @is_option(entry) {
      text.add("{indent}option s{entry} \"E{entry}\": {@declaration(entry)}\n")
    } else {
      text.add("{indent}{if @is_menu(entry) { "menu" } else { "action" }} \"E{entry}\"\n")
    }

    for rule in @rules() {
      if rule.owner == entry {
        text.add("{indent} {rule.effect} if {@written(rule.formula)}\n")
      }
    }
  }

  for which, variable in @variables {
    if @is_option(which) { continue }
    keyword = if variable.source == :fact { "fact" } else { "variable" }
    text.add("{keyword} s{which} \"S{which}\": {@declaration(which)}\n")
  }

  text
}

fn saved_text(saved: Saved) -> Text {
  var text = ""
  for which, value in saved {
    if value is not none { text.add("s{which} = {value_text(which, value)}\n") }
  }

  text
}

// Has the program read the files. The models are named m0, m1 and m2.
pub fn World.loaded(self) -> Fleet { @loaded_with([@saved(0), @saved(1), @saved(2)]) }

pub fn World.loaded_with(self, saved: [Saved]) -> Fleet {
  samples.fleet_of(@description(), [
    ("m0", saved_text(saved[0])),
    ("m1", saved_text(saved[1])),
    ("m2", saved_text(saved[2])),
  ])
}

// Returns the id that the program gave a setting when it read the files.
pub fn setting_id(fleet: Fleet, which: Int) -> SettingId {
  SettingId(fleet.setup.settings.find_where(it => it.name == "s{which}") else panic("no s{which}"))
}
