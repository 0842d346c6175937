// Why checking steps on the values that are known is enough, whatever the missing ones are.
part of steps

spec fn are_values_after(now: Values, values: Values, steps: [Change]) -> Bool {
  every id: SettingId { now.get(id) == value_after(values, steps, id) }
}

proof fn no_guess_is_needed(
  setup: Setup,
  id: EntryId,
  values: Values,
  steps: [Change],
  known: Values,
) {
  require are_values_after(known, values, steps)
  claim every now: Values {
    if could_follow(now, values, steps) {
      (if is_free_of(setup, id, :hide, known) { is_free_of(setup, id, :hide, now) })
        and (if is_free_of(setup, id, :gray, known) { is_free_of(setup, id, :gray, now) })
    }
  } by {
    // `now` only fills in what `known` lacks, and that overturns neither answer.
    verdict_stands(setup, id, :hide, known, now)
    verdict_stands(setup, id, :gray, known, now)
  }
}
