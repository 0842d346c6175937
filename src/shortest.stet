// Searches breadth first for the fewest steps that reach a puzzle's goal.
import ./budget { Budget }
import ./changes { Change }
import ./condition { Values }
import ./puzzle { Puzzle }
import ./scales { Scales }
import ./setup { SettingId, Setup }

// The class of each option that has left its first one, in order of the options. Two lists of steps
// that end in one position can go on in the same ways.
type Position = List<(SettingId, Int)>

type Route { steps: List<Change>, position: Position }

// `is_exact` is false if a linked number had values that weren't tried.
type Finding { steps: List<Change>?, is_exact: Bool }

// What it costs to look a position up and keep it, apart from its size.
const position_cost = 50

// Returns none if no steps would work. The goal mustn't be met already.
pub fn steps(setup: Setup, puzzle: Puzzle, values: Values, edit budget: Budget) -> List<Change>? {
  var start = Values(), reach = 1
  for option, _ in puzzle.locks {
    if values.get(option) is some(value) { start[option] = value }
  }

  loop {
    scales = Scales.new(setup, puzzle, start, reach, edit budget)
    finding = search(setup, puzzle, scales, start, edit budget)
    if finding.is_exact { return finding.steps }

    // A list that's longer than the reach may have a shorter or nearer one among the other values.
    match finding.steps {
      some(found) if found.size <= reach => return found
      some(found) => reach = found.size
      none => reach *= 4
    }
  }
}

// Nearer values are tried first, so no number in the first list that's found could move less.
fn search(
  setup: Setup,
  puzzle: Puzzle,
  scales: Scales,
  start: Values,
  edit budget: Budget,
) -> Finding {
  var routes = Deque.of([Route { steps: [], position: [] }]), is_exact = true
  var seen = Set<Position>(), varied = Set<(SettingId, Position)>()
  seen.add(routes[0].position)
  while routes.pop_front() is some(route) {
    budget.spend(start.size + route.steps.size)
    var values = changes.applied(start, route.steps)
    for option in puzzle.next_options(values, edit budget) {
      // Where setting an option can lead doesn't depend on the value that it has.
      budget.spend(position_cost + route.position.size)
      others = route.position.filter(((other, _)) => other != option)
      if not varied.add((option, others)) { continue }

      domain = setup.settings[option].domain
      before = Change { setting: option, value: values.get(option) }
      first_class = start.get(option).map(value => scales.class_of(option, value))
      candidates = scales.candidates(option, domain, before.value, edit budget)
      if scales.leaves_out_values(option, domain, candidates) { is_exact = false }

      for candidate in candidates {
        budget.spend(position_cost + route.steps.size)
        position = if candidate.class == first_class {
          copy others
        } else {
          placed(others, option, candidate.class)
        }

        if not seen.add(position) { continue }

        step = Change { setting: option, value: candidate.value }
        step.apply(edit values)
        budget.spend(puzzle.goal.cost)
        if puzzle.goal.need.is_met(values) {
          return Finding { steps: route.steps + [step], is_exact }
        }

        routes.push_back(Route { steps: route.steps + [step], position })
      }

      before.apply(edit values)
    }
  }

  Finding { steps: none, is_exact }
}

fn placed(take position: Position, option: SettingId, class: Int) -> Position {
  position.insert(position.partition_point(((other, _)) => other < option), (option, class))
  position
}
