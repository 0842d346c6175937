// The files in examples/, for other tests to use.
import ./description
import ./fleet { Fleet }
import ./saved_settings
import ./setup { EntryId }

pub const menus: Str = embed "../examples/menus.txt"
pub const office: Str = embed "../examples/office-14.txt"
pub const travel: Str = embed "../examples/travel-13.txt"
pub const prototype: Str = embed "../examples/prototype.txt"

pub fn fleet_of(menus_text: Str, saved: [(Str, Str)]) -> Fleet {
  setup = description.parse(menus_text)
  Fleet.new(setup, saved.map(((name, text)) => (copy name, saved_settings.parse(text, setup))))
}

// The model is named x.
pub fn one_model(menus_text: Str, saved: Str = "") -> Fleet { fleet_of(menus_text, [("x", saved)]) }

pub fn laptops() -> Fleet {
  fleet_of(menus, [("office-14", office), ("travel-13", travel), ("prototype", prototype)])
}

// This is travel-13 in legacy mode, without Secure Boot.
pub fn legacy() -> Text {
  travel
    .replace("boot_mode = uefi", "boot_mode = legacy")
    .replace("secure_boot = on", "secure_boot = off")
}

pub fn laptops_and_legacy() -> Fleet {
  fleet_of(menus, [
    ("office-14", office),
    ("travel-13", travel),
    ("prototype", prototype),
    ("legacy", legacy()),
  ])
}

pub fn entry_titled(fleet: Fleet, title: Str) -> EntryId {
  EntryId(fleet.setup.entries.find_where(entry => entry.title == title) else panic("no {title}"))
}

// Puts `line` into a file, so that it becomes line `at + 1`.
pub fn with_line(text: Str, at: Size, line: Str, ending: Str) -> Text {
  var lines = text.lines()
  lines.insert(at, line)
  lines.join(ending)
}
