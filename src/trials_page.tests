import ./pages { Page }
import ./plain_model {
  Saved, Which, World, entry_count, model_count, numbers, setting_count, value_text,
}
import ./routes { to_delay_fix }
import ./screen { Screen, after, down, escape, left }
import ./setup { EntryId }

fn Screen.rows(self) -> List<Text> {
  @lines().filter(line => line.starts_with("Setting ") or line.starts_with("Entry "))
}

// On travel-13, this tries the fix that sets boot_delay to 3 for USB Boot, and then a password.
const two_trials = "{to_delay_fix}t/admin\rvtset\r"

test "trials add up, and w lists what they changed" {
  expect after("{two_trials}/usb\r").lines().filter(line => line.starts_with("Fix "))
    == ["Fix Set fast_boot to off to reveal it.", "Fix Set admin_password to unset to reveal it."]
  expect after("{two_trials}w").rows() == [
    "Setting boot_delay from 2 to 3",
    "Setting admin_password from unset to set",
    "Entry Secure Boot Security grayed out to shown",
  ]
}

test "another model has nothing to list or to undo" {
  var shown = after("{two_trials}w{left}")
  expect shown.shows("Nothing differs from its file.") and shown.rows() == []
  shown.press("u")
  expect shown.shows("Nothing differs from its file.")
  shown.press("\t")
  expect shown.lines() == after("{two_trials}w").lines()
}

test "w lists the entries in a menu that a trial may have hidden" {
  expect after("/tpm{down}\rt?\rw").rows() == [
    "Setting tpm from v2 to ?",
    "Entry Security Chip Security shown to may be hidden",
    "Entry Chip State Security > Security Chip shown to may be hidden",
    "Entry Clear Security Chip Security > Sec… shown to may be hidden",
  ]
}

test "Enter opens a row, and u shortens the list at once" {
  expect after("{two_trials}w\r").shows("Boot Menu Delay (boot_delay)")
  expect after("{two_trials}w{down}{down}\r").shows("Security > Secure Boot It is shown")
  expect after("{two_trials}w{down}{down}u").rows()
    == ["Setting boot_delay from 2 to 3", "Entry USB Boot Startup hidden to shown"]
}

// The rest of this file makes any trials on the plain model's setups.

type Typed = Int where -4 <= it <= 6
type Action = try_value(Which, Typed?) | undo | next_model
type Actions = List<Action> where it.size <= 8

fn expected_rows(world: World, saved: Saved, now: Saved) -> List<Text> {
  // Options are declared before facts and variables.
  settings = numbers(0, setting_count - 1)
    .sorted_by(which => not world.is_option(which))
    .filter(which => saved[which] != now[which])
    .map(which => {
      "Setting s{which} from {value_text(which, saved[which])} to {value_text(which, now[which])}"
    })

  entries = numbers(0, entry_count - 1)
    .filter(entry => world.visibility(entry, saved) != world.visibility(entry, now))
    .map(entry => {
      "Entry {world.title_and_menus(entry)} {world.label_for(entry, saved)} to {world.label_for(entry, now)}"
    })

  settings + entries
}

// Returns the lines of each kind of page, without the marks and hints that only trials bring.
fn Screen.answers(edit self, entry: EntryId) -> List<Text> {
  var lines = List<Text>()
  for page in [Page.menu(none), :entry(entry), :comparison(entry), :steps(entry), :differences] {
    @open(page)
    for line in @lines() {
      lines.push_unique(line.replace("(tried)", "").replace("u undo", "").words().list().join(" "))
    }
  }

  lines.map(line => line.replace(" ]", "]")).filter(line => not line.is_empty())
}

test "after any trials, every page is as if the files held the tried values" (
  world: World,
  actions: Actions,
  entry: plain_model.EntryNumber,
) {
  // Each model has the values in its file, and then those after each of its trials.
  var versions = numbers(0, model_count - 1).map(model => List.filled(1, world.saved(model)))
  var shown = screen.start(world.loaded(), (120, 40)), model = 0
  shown.press("w")
  for action in actions {
    match action {
      :try_value(which, value) => {
        shown.open_setting(which)
        shown.press("t{value_text(which, value)}\r")
        var next = versions[model][versions[model].size - 1]
        if value is some(number) and not world.allowed(which).has(number) {
          expect shown.shows("isn't allowed")
          shown.press(escape)
        } else if next[which] != value {
          next[which] = value
          versions[model].push(next)
        }

        shown.press(escape)
      }
      :undo => {
        shown.press("u")
        if versions[model].size > 1 { _ = versions[model].pop() }
      }
      :next_model => {
        shown.press("\t")
        model = (model + 1) % model_count
      }
    }

    (saved, now) = (versions[model][0], versions[model][versions[model].size - 1])
    expect shown.rows() == expected_rows(world, saved, now)
    expect shown.shows("[m{model} (tried)]") == (saved != now)
    expect shown.shows("u undo") == (versions[model].size > 1)
  }

  var edited = screen.start(world.loaded_with(versions.map(all => all[all.size - 1])), (120, 40))
  edited.press("\t".repeat(model) + "w")
  expect shown.answers(EntryId(entry)) == edited.answers(EntryId(entry))
}
