// A survey that can be searched, and which steps are worth trying in it.
import ./budget { Budget }
import ./condition { Values }
import ./goal { Goal }
import ./outlook { Outlook }
import ./setup { SettingId }
import ./survey { Lock, Survey }

// A search takes every setting that a need reads to be an option in `locks`. An open survey's needs
// read missing values too, so it isn't a puzzle.
pub type Puzzle = Survey where it.outlook != :open

pub fn Puzzle.new(goal: Goal, outlook: Outlook, edit budget: Budget) -> Puzzle {
  require outlook != :open

  survey.of(goal, outlook, edit budget)
}

// Returns shown options, of which one starts a shortest list of steps if there's any list at all.
// That spares a search from trying unrelated steps in every order.
//
// It collects the goal's obstacles. For each option in the set, it adds its obstacles if it isn't
// shown, and its readers if it is. Every list sets some option in that set, and the first such
// option must be shown now. The steps before that one don't read it, so it can be moved to the
// front. In planning, this is called a stubborn set.
pub fn Puzzle.next_options(self, values: Values, edit budget: Budget) -> List<SettingId> {
  first = @obstacles(@goal, values, edit budget) else panic("a search stops at its goal")
  var options = Set.of(first), shown = List<SettingId>(), done = 0
  while done < options.size {
    option = copy options.key_at(done)
    done += 1
    if @obstacles(@locks[option], values, edit budget) is some(obstacles) {
      options.extend(obstacles)
      continue
    }

    shown.push(option)
    if @readers.get(option) is some(readers) {
      budget.spend(readers.size)
      options.add_all(readers)
    }
  }

  shown
}

// Prefers the settings with the fewest readers, since those bring in the fewest other options.
fn Puzzle.obstacles(self, lock: Lock, values: Values, edit budget: Budget) -> List<SettingId>? {
  budget.spend(8 + 2 * lock.cost)
  lock.need.obstacles(values, id => 1 + (@readers.get(id)?.size else 0))
}
