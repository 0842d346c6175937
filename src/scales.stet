// Chooses a few values for each option to stand for all that it allows.
import ./budget { Budget }
import ./condition { Comparison, Values }
import ./need { Need }
import ./puzzle { Puzzle }
import ./setup { Domain, SettingId, Setup }
import ./survey { Lock }

// Nothing in the puzzle tells apart two values of one class.
pub data Candidate { value: Int, class: Int }

// The values to try, each with its class. Numbers that are compared with each other, directly or
// through others, are linked, and share a scale.
type Scale { classes: Map<Int, Int>, is_linked: Bool }

pub type Scales { scales: List<Scale> = [], scale_of: Map<SettingId, Size> = Map() }

// The landmarks of a scale are its options' present values, the ends of their ranges, and the fixed
// numbers that they're compared with. An option that isn't linked only needs those and the values
// beside them. Linked numbers may have to line up beside one, so they get all within `reach`.
//
// That's enough for any list of up to `reach` steps. If its values have a run of neighbors with no
// landmark in it, the whole run can slide toward the old value of the first step that's in it.
pub fn Scales.new(
  setup: Setup,
  puzzle: Puzzle,
  values: Values,
  reach: Int,
  edit budget: Budget,
) -> Scales {
  locks = [puzzle.goal] + puzzle.locks.values()
  budget.spend(locks.sum(lock => 16 + 8 * lock.cost))
  (comparisons, tests) = (comparisons_by_option(locks), tests_by_option(locks))
  var all = Scales {}
  for option, _ in comparisons {
    if all.scale_of.has(option) { continue }

    group = linked_with(option, comparisons)
    var landmarks = Set<Int>()
    for member in group {
      all.scale_of[member] = all.scales.size
      (low, high) = ends_of(setup.settings[member].domain)
      landmarks.extend([low, high, values.get(member) else low])
      landmarks.extend(comparisons[member].filter_map(comparison => fixed_number(comparison)))
    }

    is_linked = group.size > 1
    numbers = around(landmarks, if is_linked { reach } else { 1 }, edit budget)
    classes = if is_linked {
      Map.of(numbers, n => (n, n))
    } else {
      classify(option, numbers, tests[option], edit budget)
    }

    all.scales.push(Scale { classes, is_linked })
  }

  all
}

fn comparisons_by_option(locks: [Lock]) -> Map<SettingId, List<Comparison>> {
  var found = Map<SettingId, List<Comparison>>()
  for lock in locks {
    for (comparison, _) in lock.need.answers() {
      for option in comparison.settings() { found.get_or_insert(option, []).push(comparison) }
    }
  }

  found
}

fn linked_with(option: SettingId, comparisons: Map<SettingId, List<Comparison>>) -> Set<SettingId> {
  var group = Set.of([option]), done = 0
  while done < group.size {
    group.extend(comparisons[group.key_at(done)].flat_map(comparison => comparison.settings()))
    done += 1
  }

  group
}

fn ends_of(domain: Domain) -> (Int, Int) {
  match domain {
    :choices(names) => (0, names.size - 1)
    :range(low, high) => (low, high)
  }
}

fn fixed_number(comparison: Comparison) -> Int? {
  match (comparison.left, comparison.right) {
    (:constant(number), _) | (_, :constant(number)) => number
    else => none
  }
}

fn around(landmarks: Set<Int>, reach: Int, edit budget: Budget) -> List<Int> {
  budget.spend(4 * landmarks.size * (2 * reach + 1))
  var numbers = Set<Int>()
  for landmark in landmarks {
    for offset in -reach..=reach {
      if landmark.checked_add(offset) is some(number) { numbers.add(number) }
    }
  }

  numbers.keys().sorted()
}

// Returns the largest parts of the needs that read just one option, by that option.
fn tests_by_option(locks: [Lock]) -> Map<SettingId, List<Need>> {
  var tests = Map<SettingId, List<Need>>()
  for lock in locks {
    if find_tests(lock.need, edit tests) is some(option) {
      tests.get_or_insert(option, []).push(lock.need)
    }
  }

  tests
}

// Returns the option if the whole need reads just one, and otherwise adds its parts that do.
fn find_tests(whole: Need, edit tests: Map<SettingId, List<Need>>) -> SettingId? {
  match whole {
    :answer(comparison, _) => {
      options = comparison.settings()
      if options.all(option => option == options[0]) { options[0] } else { none }
    }
    :all_of(parts) | :any_of(parts) => {
      var groups = Map<SettingId, List<Need>>()
      for part in parts {
        if find_tests(part, edit tests) is some(option) {
          groups.get_or_insert(option, []).push(part)
        }
      }

      for option, group in groups {
        if group.size == parts.size { return option }
        tests.get_or_insert(option, [])
          .push(if whole is :all_of(_) { :all_of(group) } else { :any_of(group) })
      }

      none
    }
  }
}

// Numbers that pass the same tests are in one class.
fn classify(
  option: SettingId,
  numbers: [Int],
  tests: [Need],
  edit budget: Budget,
) -> Map<Int, Int> {
  budget.spend(numbers.size * tests.sum(test => test.answers().size))
  var classes = Map<Int, Int>(), by_results = Map<List<Bool>, Int>(), values = Values()
  for number in numbers {
    values[option] = number
    classes[number] = by_results.get_or_insert(tests.map(test => test.is_met(values)), number)
  }

  classes
}

// Takes the option's value at the start, or one of its candidates.
pub fn Scales.class_of(self, option: SettingId, value: Int) -> Int {
  @scales[@scale_of[option]].classes[value]
}

// Returns the nearest value of each class, the nearest first and the lower on a tie.
pub fn Scales.candidates(
  self,
  option: SettingId,
  domain: Domain,
  current: Int?,
  edit budget: Budget,
) -> List<Candidate> {
  classes = @scales[@scale_of[option]].classes
  budget.spend(4 * classes.size)
  from = current else ends_of(domain).0
  var seen = Set<Int>()
  classes
    .filter_map((value, class) => if domain.allows(value) {
      Candidate { value, class }
    } else {
      none
    })
    .sorted_by(candidate => (i128(candidate.value) - from).abs())
    .filter(candidate => seen.add(candidate.class))
}

// Returns whether a longer reach would give an option more than these candidates.
pub fn Scales.leaves_out_values(
  self,
  option: SettingId,
  domain: Domain,
  candidates: [Candidate],
) -> Bool {
  (low, high) = ends_of(domain)
  @scales[@scale_of[option]].is_linked and candidates.size <= i128(high) - low
}
