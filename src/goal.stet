// What a search for steps is asked to do.
import ./condition { Values }
import ./setup { Effect, EntryId, Setup }

// Starting from `values`, the entry has to end up with no rule that has one of these effects on it,
// and none that might.
pub data Goal { setup: read Setup, values: read Values, entry: EntryId, effects: [Effect] }

// Returns the goal of having an entry neither hidden nor grayed out, from the same start.
pub fn Goal.to_show(self, entry: EntryId) -> Goal { Goal { ..self, entry, effects: Effect.all } }
