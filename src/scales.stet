// Chooses a few values for each option to stand for all that it allows.
import ./budget { Budget }
import ./condition { Comparison, Values }
import ./puzzle { Puzzle }
import ./setup { Domain, SettingId, Setup }

// No comparison tells apart two values of one class.
pub data Candidate { value: Int, class: Int }

// The values to try, each with its class. Numbers that are compared with each other, directly or
// through others, are linked, and share a scale.
type Scale { classes: Map<Int, Int>, is_linked: Bool }

pub type Scales { scales: List<Scale> = [], scale_of: Map<SettingId, Size> = Map() }

// The landmarks of a scale are its options' present values, the ends of their ranges, and the fixed
// numbers that they're compared with. An option that isn't linked only needs those and the values
// beside them. Linked numbers may have to line up beside one, so they get all within `reach`.
//
// That's enough for any list of up to `reach` steps. If its values have a run of neighbors with no
// landmark in it, the whole run can slide toward the old value of the first step that's in it.
pub fn Scales.new(
  setup: Setup,
  puzzle: Puzzle,
  values: Values,
  reach: Int,
  edit budget: Budget,
) -> Scales {
  comparisons = comparisons_by_option(puzzle, edit budget)
  var all = Scales {}
  for option, _ in comparisons {
    if all.scale_of.has(option) { continue }

    group = linked_with(option, comparisons)
    var landmarks = Set<Int>()
    for member in group {
      all.scale_of[member] = all.scales.size
      (low, high) = ends_of(setup.settings[member].domain)
      landmarks.extend([low, high, values.get(member) else low])
      landmarks.extend(comparisons[member].filter_map(comparison => fixed_number(comparison)))
    }

    is_linked = group.size > 1
    numbers = around(landmarks, if is_linked { reach } else { 1 }, edit budget)
    classes = if is_linked {
      Map.of(numbers, n => (n, n))
    } else {
      classify(numbers, comparisons[option])
    }

    all.scales.push(Scale { classes, is_linked })
  }

  all
}

fn comparisons_by_option(puzzle: Puzzle, edit budget: Budget) -> Map<SettingId, List<Comparison>> {
  var found = Map<SettingId, List<Comparison>>()
  for lock in [puzzle.goal] + puzzle.locks.values() {
    budget.spend(4 * lock.cost)
    for (comparison, _) in lock.need.answers() {
      for option in comparison.settings() { found.get_or_insert(option, []).push(comparison) }
    }
  }

  found
}

fn linked_with(option: SettingId, comparisons: Map<SettingId, List<Comparison>>) -> Set<SettingId> {
  var group = Set.of([option]), done = 0
  while done < group.size {
    group.extend(comparisons[group.key_at(done)].flat_map(comparison => comparison.settings()))
    done += 1
  }

  group
}

fn ends_of(domain: Domain) -> (Int, Int) {
  match domain {
    :choices(names) => (0, names.size - 1)
    :range(low, high) => (low, high)
  }
}

fn fixed_number(comparison: Comparison) -> Int? {
  match (comparison.left, comparison.right) {
    (:constant(number), _) | (_, :constant(number)) => number
    else => none
  }
}

fn around(landmarks: Set<Int>, reach: Int, edit budget: Budget) -> List<Int> {
  budget.spend(4 * landmarks.size * (2 * reach + 1))
  var numbers = Set<Int>()
  for landmark in landmarks {
    for offset in -reach..=reach {
      if landmark.checked_add(offset) is some(number) { numbers.add(number) }
    }
  }

  numbers.keys().sorted()
}

// Takes numbers in order. `<` and its like cut them into bands, and each band is a class, named
// after its lowest number. One that `==` or `!=` singles out is a class by itself.
fn classify(numbers: [Int], comparisons: [Comparison]) -> Map<Int, Int> {
  var singled_out = Set<Int>(), band_starts = Set<Int>(), band_ends = Set<Int>()
  for comparison in comparisons {
    number = fixed_number(comparison) else continue
    if comparison.relation is :equal | :unequal {
      singled_out.add(number)
    } else if (comparison.relation is :below | :at_least) == (comparison.left is :setting(_)) {
      band_starts.add(number)
    } else {
      band_ends.add(number)
    }
  }

  var classes = Map<Int, Int>(), band: Int? = none
  for number in numbers {
    if band_starts.has(number) { band = none }
    if singled_out.has(number) {
      classes[number] = number
    } else {
      class = band else number
      (classes[number], band) = (class, class)
    }

    if band_ends.has(number) { band = none }
  }

  classes
}

// Takes the option's value at the start, or one of its candidates.
pub fn Scales.class_of(self, option: SettingId, value: Int) -> Int {
  @scales[@scale_of[option]].classes[value]
}

// Returns the nearest value of each class, the nearest first and the lower on a tie.
pub fn Scales.candidates(
  self,
  option: SettingId,
  domain: Domain,
  current: Int?,
  edit budget: Budget,
) -> List<Candidate> {
  classes = @scales[@scale_of[option]].classes
  budget.spend(4 * classes.size)
  from = current else ends_of(domain).0
  var seen = Set<Int>()
  classes
    .filter_map((value, class) => if domain.allows(value) {
      Candidate { value, class }
    } else {
      none
    })
    .sorted_by(candidate => (i128(candidate.value) - from).abs())
    .filter(candidate => seen.add(candidate.class))
}

// Returns whether a longer reach would give an option more than these candidates.
pub fn Scales.leaves_out_values(
  self,
  option: SettingId,
  domain: Domain,
  candidates: [Candidate],
) -> Bool {
  (low, high) = ends_of(domain)
  @scales[@scale_of[option]].is_linked and candidates.size <= i128(high) - low
}
