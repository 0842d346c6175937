// What a description of the setup menus holds. It's the same for every model.
import ./condition { Condition }

pub type SettingId = index of Setup.settings
pub type EntryId = index of Setup.entries

// The entries are in the order they're shown, and each comes after the menu that it's in.
pub data Setup { settings: List<Setting>, entries: List<Entry> }
  where every at, entry in entries {
    if entry.menu is some(menu) { Int(menu) < at }
  }

// Anything that has a value for a condition to read.
pub data Setting { name: Text, title: Text, domain: Domain, source: Source }

// The value of a choice is its position in the list.
pub type Domain = choices(List<Text>) | range(low: Int, high: Int)

pub type Source =
  | option(EntryId)  // set in the menus
  | variable         // saved, but in no menu
  | fact             // given by the hardware, so nobody can change it

// A line in a menu. `menu` is none at the top level.
pub data Entry { title: Text, kind: Kind, menu: EntryId?, help: Text = "", rules: List<Rule> = [] }

pub type Kind = menu | option(SettingId) | action
pub type Effect = hide | gray

// A `hide if` or a `gray if`. `text` is its condition as it's written on `line`.
pub data Rule { effect: Effect, condition: Condition, text: Text, line: Int }

// Returns the menus around an entry, from the outermost, and then the entry itself.
pub fn Setup.trail(self, id: EntryId) -> List<EntryId> {
  menu = @entries[id].menu else return [id]
  var trail = @trail(menu)
  trail.push(id)
  trail
}
