import ./fleet { Fleet }
import ./samples

// Returns the steps as in "lock=off size=4096", or else the kind of answer.
fn answer_for(fleet: Fleet, model: Size, title: Str, limit: Int = 2_000_000) -> Text {
  answer = find(fleet.setup, samples.entry_titled(fleet, title), fleet.models[model].values, limit)
  if answer is :unsure(missing) {
    return "unsure: {missing.map(id => copy fleet.setup.settings[id].name).join(" ")}"
  }

  :plan(plan) = answer else return "{answer}"
  plan.steps
    .map(step => {
      setting = fleet.setup.settings[step.setting]
      "{setting.name}={setting.domain.value_text(step.value else panic("a step has a value"))}"
    })
    .join(" ")
}

fn steps_to_go(menus: Str, saved: Str, limit: Int = 2_000_000) -> Text {
  answer_for(samples.one_model(menus, saved), 0, "Go", limit)
}

fn on_laptop(model: Size, title: Str) -> Text {
  answer_for(samples.laptops_and_legacy(), model, title)
}

test on_laptop {
  1, "Boot Mode"            => "admin_password=set secure_boot=off"
  3, "HTTP Boot"            => "network_stack=on boot_mode=uefi"
  3, "Secure Boot"          => "boot_mode=uefi"
  3, "Restore Factory Keys" => "boot_mode=uefi admin_password=set secure_boot=on"
  0, "Memory Tuning"        => "impossible"
  0, "Debug Port"           => "impossible"
  2, "Security Chip"        => "unsure: tpm"
  2, "Show Logo"            => "fast_boot=off"
  0, "Language"             => "already_shown"
}

const lock_and_size = """
  option lock "Lock": off, on
  option size "Size": 0..0x7FFFFFFFFFFFFFFF
    gray if lock == on
  action "Go"
    hide if lock == off or size < 4096
  """

test "an option may be set twice, whether or not its value was missing" {
  expect steps_to_go(lock_and_size, "size = 0\n{each("lock = on", "")}")
    == "lock=off size=4096 lock=on"
}

fn low_and_high(range: Str, condition: Str) -> Text {
  """
    option lo "Low": {range}
    option hi "High": {range}
      gray if lo < 50
    action "Go"
      hide if {condition}
    """
}

test "numbers that are compared with each other move no further than they have to" {
  menus = low_and_high(each("0..100", "0..0x7FFFFFFFFFFFFFFF"), "lo >= hi or lo < 50")
  expect steps_to_go(menus, "lo = 10\nhi = 5") == "lo=50 hi=51"
}

// Returns the steps, in order of their names, that make this true of four numbers that start at 0.
fn lined_up(condition: Str, high: Int) -> Text {
  options = ["a", "b", "c", "d"].map(name => "option {name} \"N\": 0..{high}\n").join("")
  menus = "{options}action \"Go\"\n hide if not ({condition})"
  steps_to_go(menus, "a = 0\nb = 0\nc = 0\nd = 0", work_limit).words().list().sorted().join(" ")
}

// Numbers line up beside a fixed one, as far as there's room.
test lined_up {
  "a > 500 and b > a and c > b", 1000                       => "a=501 b=502 c=503"
  "a > 500 and b > a and c > b and d > c and d < 505", 1000 => "a=501 b=502 c=503 d=504"
  "a > 0 and b > a and c > b and d > c", 4                  => "a=1 b=2 c=3 d=4"
  "a > 0 and b > a and c > b and d > c", 3                  => "impossible"
}

test "it gives up, and doesn't say that no steps would work, if it can't try enough" {
  always_hides = "lo >= hi or hi >= lo"
  expect steps_to_go(low_and_high("0..100", always_hides), "lo = 10\nhi = 5", work_limit)
    == "impossible"
  expect steps_to_go(low_and_high("0..1000000", always_hides), "lo = 10\nhi = 5") == "gave_up"

  for limit in 0..3000 by 10 {
    expect steps_to_go(lock_and_size, "size = 0", limit) is "gave_up" | "lock=off size=4096 lock=on"
  }
}

// Returns the answer for an entry with these rules. The values of x, y, z and `lost` are missing.
fn with_missing(rules: Str, limit: Int = 2_000_000) -> Text {
  menus = """
    fact x "X": 0..9
    fact y "Y": 0..9
    variable z "Z": 0..9
    fact one "One": 0..9
    option free "Free": 0..9
    option stuck "Stuck": 0..9
      gray if one == 1 or y == 1
    menu "Menu"
      hide if y == 1
      option behind "Behind": 0..9
    option lost "Lost": 0..9
      gray if z == 1
    action "Go"
      {rules.replace("; ", "\n  ")}
    """
  steps_to_go(menus, "one = 1\nfree = 0\nstuck = 0\nbehind = 0", limit)
}

test with_missing {
  "hide if z == 1 or x == 1"                    => "unsure: x z"
  "hide if behind == 0"                         => "unsure: y"
  "hide if lost == 0"                           => "unsure: z lost"
  "hide if behind < x"                          => "unsure: x y"
  "hide if x == 1 or (one == 2 and y == 1)"     => "unsure: x"
  "hide if x == 1 or behind == 1"               => "unsure: x"
  "hide if x == 1 and stuck == 0"               => "unsure: x"
  "hide if x == 1 or free == 0; gray if y == 1" => "unsure: x"
  "hide if x == 1; gray if y == 1"              => "unsure: x y"
  "hide if x == 1; gray if true"                => "unsure: x"
  "hide if x == 1 or x != 1"                    => "unsure: x"
  "hide if x == 1 or one == 1"                  => "impossible"
  "hide if x == 1 or stuck == 0"                => "impossible"
  "gray if x == 1 or free < 5 or free > 3"      => "impossible"
  "hide if x == 1 and free == 0"                => "free=1"
}

test "wherever the work runs out, no missing value that matters is left out" {
  answers =
    Set.of(List.filled_by(300, at => with_missing("hide if behind == 0; gray if x == 1", 5 * at)))
  expect answers.keys() == ["gave_up", "unsure: x y", "unsure: y"]
}

test "running out of work raises no doubt if no value is missing" {
  for limit in 0..100 {
    expect with_missing("hide if one == 1", limit) is "gave_up" | "impossible"
  }
}

fn numbered(count: Size, text: fn(Int) -> Text, separator: Str = "\n") -> Text {
  List.filled_by(count, at => text(at)).join(separator)
}

test "many wide ranges that all have to change don't make it give up" {
  sizes = numbered(40, at => "option s{at} \"S\": 0..0xFFFFFFFFFFFF\n gray if lock == on")
  rule = "lock == off or {numbered(40, at => "s{at} < 4096", " or ")}"
  menus = "option lock \"Lock\": off, on\n{sizes}\naction \"Go\"\n hide if {rule}"
  expect steps_to_go(menus, "lock = on\n{numbered(40, at => "s{at} = 0")}")
    == "lock=off {numbered(40, at => "s{at}=4096", " ")} lock=on"
}

test "nor do wide ranges that each work in many places" {
  sizes = numbered(8, at => "option s{at} \"S\": 0..0xFFFFFFFFFFFF")
  rules = numbered(8, at => {
    windows = numbered(30, k => "s{at} >= {k + 1}000 and s{at} < {k + 1}010", " or ")
    " hide if not ({windows})"
  })

  expect steps_to_go("{sizes}\naction \"Go\"\n{rules}", numbered(8, at => "s{at} = 1400"))
    == numbered(8, at => "s{at}=1009", " ")
}

test "nor does a long chain of options that each unlock the next" {
  chain = numbered(100, at => "option o{at + 1} \"O\": off, on\n hide if o{at} == off")
  menus = "option o0 \"O\": off, on\n{chain}\naction \"Go\"\n hide if o100 == off"
  expect steps_to_go(menus, numbered(101, at => "o{at} = off"))
    == numbered(101, at => "o{at}=on", " ")
}

test "nor do options that could only gray out an entry that's to be revealed" {
  others = numbered(60, at => "option o{at} \"O\": off, on\n gray if lock == on")
  rule = numbered(60, at => "o{at} == off", " or ")
  expect steps_to_go("{lock_and_size}\n  gray if {rule}\n{others}", "size = 0", 10_000)
    == "lock=off size=4096 lock=on"
}

test "the check refuses steps that a tester couldn't take, or that fall short" {
  fleet = samples.one_model("{lock_and_size}\nvariable v \"V\": 0..1", "size = 0")
  (lock, size, variable) = (SettingId(0), SettingId(1), SettingId(2))
  steps: List<(SettingId, Int?)> = [(lock, 0), (size, 4096), (lock, 1)]
  for (tried, is_right) in [
    (steps, true),
    (steps[1..] + [], false),
    (steps[..2] + [], false),
    (steps + [(variable, 1)], false),
    (steps + [(lock, 2), (lock, 1)], false),
    (steps + [(lock, none), (lock, 1)], false),
  ] {
    changes = tried.map(((setting, value)) => Change { setting, value })
    expect check(fleet.setup, EntryId(2), fleet.models[0].values, changes) == is_right
  }
}
