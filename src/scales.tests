import ./goal { Goal }
import ./samples
import ./setup { EntryId }

// Returns the values to try for `n`, and whether those leave any out.
fn tried(condition: Str, saved: Str, reach: Int = 1) -> (List<Int>, Bool) {
  menus = """
    option n "N": 0..0x7FFFFFFFFFFFFFFF
    option m "M": 20..21
    fact size "Size": 0..999
    action "Go"
      hide if {condition}
    """
  fleet = samples.one_model(menus, saved)
  (n, values, domain) = (SettingId(0), fleet.models[0].values, fleet.setup.settings[0].domain)
  var budget = Budget { left: 10_000 }
  goal = Goal { setup: fleet.setup, values, entry: EntryId(2), effects: [:hide] }
  puzzle = Puzzle.new(goal, :sure, edit budget)
  scales = Scales.new(fleet.setup, puzzle, values, reach, edit budget)
  candidates = scales.candidates(n, domain, values.get(n), edit budget)
  (candidates.map(candidate => candidate.value), scales.leaves_out_values(n, domain, candidates))
}

test "a wide range has one value for each way that the conditions can come out" {
  expect tried("n < 4096", "n = 7") == ([7, 4096], false)
  expect tried("n <= 10 or n > 90", "n = 99") == ([99, 90], false)
  expect tried("n == 5 or n == 6", "n = 6") == ([6, 7], false)
  expect tried("n <= 10 or (n > 90 and m == 20)", "n = 99\nm = 20") == ([99, 90, 10], false)
  expect tried("n != 0x7FFFFFFFFFFFFFFF", "") == ([0, Int.max_value()], false)
}

test "a fact counts as a fixed number, on either side" {
  expect tried(each("n < size", "size > n"), "n = 7\nsize = 50") == ([7, 50], false)
  expect tried(each("n <= size", "size >= n"), "n = 7\nsize = 50") == ([7, 51], false)
}

test "linked numbers get each value that's within reach of a landmark" {
  top = Int.max_value()
  expect tried("n < m", "n = 0\nm = 20", 2)
    == ([0, 1, 2, 18, 19, 20, 21, 22, 23, top - 2, top - 1, top], true)
}
