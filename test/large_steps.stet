// Asks the built program for steps among 20,000 options. Each answer has to come within two
// seconds, even if it's that the search gave up.
import io
import ./driver

fn numbered(count: Size, text: fn(Int) -> Text, separator: Str = "\n") -> Text {
  List.filled_by(count, at => text(at)).join(separator)
}

// `Needle` has 20,000 options around it that have no bearing on it. `Maze` has 2^40 ways to be
// revealed, and `Knot` has none, though only trying every pair of numbers would show that.
// `Tangle` is that knot behind a missing value, and `Fog` waits for 20,000 missing values.
fn menus() -> Text {
  """
    option lock "Lock": off, on
    option size "Size": 0..0x7FFFFFFFFFFFFFFF
      gray if lock == on
    action "Needle"
      hide if lock == off or size < 4096
    action "Maze"
      hide if {numbered(40, at => "o{2 * at} == off and o{2 * at + 1} == off", " or ")}
    option low "Low": 0..0xFFFFFFFF
    option high "High": 0..0xFFFFFFFF
    action "Knot"
      hide if low >= high or high >= low
    action "Tangle"
      hide if f7 == off or low >= high or high >= low
    action "Fog"
      hide if lock == on or {numbered(20_000, at => "f{at} == off", " or ")}
    {numbered(20_000, at => "fact f{at} \"Fact {at}\": off, on")}
    {numbered(20_000, at => "option o{at} \"Option {at}\": off, on\n  gray if size > {at}")}
    """
}

fn main() {
  io.save("menus.txt", menus())
  io.save("m.txt", "lock = on\nsize = 0\n{numbered(20_000, at => "o{at} = off")}")

  var program = driver.start(["menus.txt", "m.txt"])
  program.wait_for("Lock")
  for (title, answer) in [
    ("maze", "gave up"),
    ("knot", "gave up"),
    ("tangle", "Fact 7 (f7)"),
    ("fog", "Fact 0 (f0)"),
    ("needle", "3 steps would"),
  ] {
    program.press("/{title}\r", "Conditions")
    program.press_promptly("s", answer)
  }

  program.wait_for("Size from 0 to 4096")
  program.wait_for("4,096 other entries would end up different.")
  program.press_promptly("t", "It's already shown")
  program.quit()
}
