import system { FakeDisk }
import tasks
import ./plain_model { Which, World, setting_id, value_text }
import ./routes { to_boot_mode_steps, to_tpm }
import ./samples
import ./screen { after, down, end, escape, left, page_down, page_up, up }

with Fs, Disk, FileInfo, FileControl = FakeDisk.new()

fn written(name: Str) -> Text {
  (copy Fs.files.get(name) else panic("there's no {name}")).into_text() else panic("not UTF-8")
}

// Returns an example's file without its comment and its blank line.
fn bare(text: Str) -> Text {
  text.lines().filter(line => line.contains(" = ")).map(line => "{line}\n").join("")
}

test "an export has the tried values, and the trial can still be undone" {
  run_as_written()
  var shown = after("{to_boot_mode_steps}txrepro.txt\r")
  expect shown.shows("Exported travel-13 to repro.txt") and shown.shows("[travel-13 (tried)]")
  expect written("repro.txt").lines().size == 21
  expect written("repro.txt")
    == bare(samples.travel)
      .replace("admin_password = unset", "admin_password = set")
      .replace("secure_boot = on", "secure_boot = off")

  shown.press("u")
  expect not shown.shows("tried") and not shown.shows("Exported")
  shown.press(escape)
  expect shown.shows("Boot Mode It is grayed out on travel-13")
}

test "an export can be compared with the model that it came from" {
  run_as_written()
  _ = after("{to_boot_mode_steps}txrepro.txt\r")
  repro = written("repro.txt")
  var shown = screen.of_models(samples.menus, [("travel-13", samples.travel), ("repro", repro)])
  shown.press("d")
  expect not shown.shows("tried") and shown.app.links.size == 3
  expect shown.shows(
    "travel-13 repro Boot Mode Startup grayed out shown Secure Boot Security grayed out shown Restore Factory Keys Security shown hidden"
  )
}

test "a missing value has no line, and one that's supplied takes its place in the order" {
  run_as_written()
  var shown = after("\t\txearly.txt\r")
  early = written("early.txt")
  expect early == bare(samples.prototype)
  expect early.lines().size == 18 and early.starts_with("lan = absent\n")

  shown.press("{to_tpm}tv1\r/wired\rt?\rxlater.txt\r")
  expect written("later.txt") == early.replace("lan = absent", "tpm = v1")
}

test "numbers are in decimal, choices are as they're spelled, and no values make an empty file" {
  run_as_written()
  menus = "option size \"Size\": -5..0x7FFFFFFFFFFFFFFF\noption port \"Port\": 0x3F8, 0x2F8"
  var shown = screen.of_one_model(menus, "port = 0x2F8\nsize = 0x1000")
  shown.press("xa.txt\rvt-5\rxb.txt\rt?\r{escape}{down}vt?\rxc.txt\r")
  expect written("a.txt") == "size = 4096\nport = 0x2F8\n"
  expect written("b.txt") == "size = -5\nport = 0x2F8\n"
  expect written("c.txt") == ""
  expect samples.one_model(menus, written("c.txt")).models[0].values.is_empty()
}

test "no folder is made, and the question stays open for a name with any letters" {
  run_as_written()
  var shown = after("xnowhere/a.txt\r")
  expect shown.shows("Can't write nowhere/a.txt: no such file or folder.")
  expect not shown.shows("Exported") and Fs.files.is_empty() and not Fs.is_folder("nowhere")

  shown.press("quit \ttests.txt\r")
  expect shown.shows("Exported office-14 to quit tests.txt") and not shown.session.has_quit()
  expect written("quit tests.txt") == bare(samples.office)
  expect written("quit tests.txt").lines().size == 21
  expect shown.fleet.models.all(model => model.trials.is_empty())
}

test "Enter with nothing typed leaves the question open, and Esc writes nothing" {
  run_as_written()
  start = "{down}\r{down}"
  var shown = after("{start}x\r")
  expect shown.lines() == after("{start}x").lines() and shown.shows("Export to a file")

  shown.press("never.txt{escape}")
  expect shown.lines() == after(start).lines() and shown.highlighted() == after(start).highlighted()
  expect Fs.files.is_empty()
}

test "in a search, x is just typed" {
  shown = after("/pxe")
  expect shown.app.page == :search("pxe") and shown.app.question is none
  expect not shown.shows("x export")
}

test "a file that's already there is never changed, even if an export made it" {
  run_as_written()
  Fs.files["travel-13.txt"] = copy samples.travel.bytes
  var shown = after("xoffice.txt\r{to_boot_mode_steps}t")
  before = Fs.files
  name = each("travel-13.txt", "./travel-13.txt", "office.txt")
  shown.press("x{name}\r")
  expect shown.shows("Can't write {name}: it already exists.") and not shown.shows("Exported")
  expect Fs.files == before

  shown.press("new.txt\r")
  expect shown.shows("Exported travel-13 to new.txt")
}

test "x works on every page but the search, and leaves it as it was" {
  run_as_written()
  page = each("", "\r", "/usb\r", "/usb\rv", "/usb\rc", "d", "/usb\rs", "w")
  scrolling = each("", page_down, end, "{end}{up}")
  var shown = screen.start(samples.laptops(), (80, each(12, 24)))
  keys = "\t{to_tpm}t?\r{escape}{escape}{page}{scrolling}"
  shown.press(keys)
  before = shown.frame.text()
  place = (copy shown.app.page, shown.app.selected)
  expect shown.shows("x export")

  // None of these keys reaches the page behind the question.
  shown.press("x\t{down}{left}{page_down}{page_down}{page_up}{escape}")
  expect shown.frame.text() == before

  shown.press("xa.txt\r")
  expect shown.shows("Exported travel-13 to a.txt") and shown.shows("[travel-13 (tried)]")
  expect (shown.app.page, shown.app.selected) == place

  shown.press(escape)
  expect shown.app.page == after("{keys}{escape}").app.page and not shown.shows("Exported")
}

test "a name is any path, taken as typed" {
  run_as_written()
  Fs.files["lab/old.txt"] = []
  (typed, path) = each(
    ("lab/a.txt", "lab/a.txt"),
    ("lab/../a.txt", "a.txt"),
    ("/here/lab/a.txt", "lab/a.txt"),
    (" é ", " é "),
    (" ", " "),
    ("~", "~"),
  )
  expect after("x{typed}\r").shows("Exported office-14 to")
  expect written(path) == bare(samples.office) and Fs.files.size == 2
}

test "a long name can be read in full, whether or not it could be written" {
  run_as_written()
  name = "{"long ".repeat(40)}end.txt"
  expect after("x{name}/a\r").shows("Can't write {name}/a: no such file or folder.")
  expect after("x{name}\r").shows("Exported office-14 to {name}")
}

test "a full disk is reported, and leaves no part of the file" {
  run_as_written()
  Fs.free_bytes = each(0, 1, bare(samples.office).size - 1)
  var shown = after("xa.txt\r")
  expect shown.shows("Can't write a.txt: the disk is full.") and not shown.shows("Exported")
  expect Fs.files.is_empty()

  Fs.free_bytes = 1_000_000
  shown.press("a.txt\r")
  expect shown.shows("Exported office-14 to a.txt") and written("a.txt") == bare(samples.office)
}

test "whichever call fails, a file is whole or absent, and one that's announced is there to stay" {
  run_as_written()
  at = each(0..40)
  if each(false, true) { Fs.failing_calls = [at] } else { Disk.power_loss_after = at }
  shown = after("xa.txt\r")
  is_announced = shown.shows("Exported office-14 to a.txt")
  expect is_announced != shown.shows("Can't write a.txt: ")

  // The range has to cover the whole of an export.
  if at == 0 { expect not is_announced }
  if at == 39 { expect is_announced }

  Disk.restart(each(0..4))
  if is_announced or Fs.files.has("a.txt") { expect written("a.txt") == bare(samples.office) }
}

// Exports all the example models to a.txt at once, and returns the texts of those that succeeded.
fn race_to_export() -> List<Text> {
  fleet = samples.laptops()
  texts = [samples.office, samples.travel, samples.prototype]
  outcomes = tasks.map_index(texts.size, at => {
    save(fleet.models[at], fleet.setup, "a.txt") catch _ { return List<Text>() }
    [bare(texts[at])]
  })

  outcomes.flat_map(outcome => outcome)
}

test "of several exports to one name at once, one succeeds, and the file is that one's" {
  run_as_written()
  winners = race_to_export()
  expect winners == [written("a.txt")]
}

test "whatever fails among exports to one name, none that succeeded is replaced" {
  var winners = List<Text>()
  simulate(() => winners = race_to_export())
  expect winners.is_empty() or winners == [written("a.txt")]
}

type Trials = List<(Which, u8?)> where it.size <= 6

test "after any trials, an export loads as the tried values" (world: World, trials: Trials) {
  run_as_written()
  var shown = screen.start(world.loaded()), tried = world.saved(1)
  shown.press("\t")
  for (which, pick) in trials {
    allowed = world.allowed(which)
    tried[which] = pick.map(number => allowed[number % allowed.size])
    shown.open_setting(which)
    shown.press("t{value_text(which, tried[which])}\r")
  }

  before = shown.fleet.models.map(model => copy model.trials)
  shown.press("xa.txt\r")
  expect shown.fleet.models.map(model => copy model.trials) == before

  loaded = samples.one_model(world.description(), written("a.txt"))
  for which, value in tried {
    expect loaded.models[0].values.get(setting_id(loaded, which)) == value
  }
}
