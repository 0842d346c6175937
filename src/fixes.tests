import ./fleet { Fleet }
import ./plain_model { World, entry_count, model_count }
import ./samples

fn offered(fleet: Fleet, model: Size, title: Str) -> List<Text> {
  find(fleet.setup, samples.entry_titled(fleet, title), fleet.models[model].values).map(fix => {
    setting = fleet.setup.settings[fix.setting]
    "{setting.name}={setting.domain.value_text(fix.value)} {fix.outcome}"
  })
}

// Returns the fixes for an entry that's hidden by this condition.
fn offered_for(condition: Str, saved: Str) -> List<Text> {
  menus = """
    variable n "N": -9223372036854775808..9223372036854775807
    variable m "M": 0..9
    action "A"
      hide if {condition}
    """
  offered(samples.one_model(menus, saved), 0, "A")
}

test "each single change that reveals an option is offered" {
  expect offered(samples.laptops(), 1, "USB Boot") == ["fast_boot=off shown", "boot_delay=3 shown"]
  expect offered(samples.laptops(), 1, "PXE Boot") == ["network_stack=on shown"]
}

test "supplying a missing value is a fix, if that settles it" {
  expect offered(samples.laptops(), 2, "USB Boot") == ["fast_boot=off shown"]
  expect offered_for("n < 5 or m < 5", "n = 0").is_empty()
}

test "nothing is offered for hardware, for `true`, or for what's shown" {
  expect offered(samples.laptops(), 2, each("PXE Boot", "Debug Port", "Language")).is_empty()
}

test "a change that trades one reason for another isn't offered" {
  expect offered_for("n == 1 or m == 1", "n = 1\nm = 1").is_empty()
  expect offered_for("m == 1 or m != 1", "m = 1").is_empty()
}

test "a grayed-out option gets the changes that enable it" {
  expect offered(samples.laptops(), 1, "Secure Boot") == ["admin_password=set shown"]
}

test "a fix says if the option will still be grayed out" {
  saved = samples.travel.replace("pxe_boot = ipv4", "pxe_boot = off")
  expect offered(samples.one_model(samples.menus, saved), 0, "PXE Retries")
    == ["network_stack=on grayed"]
}

test "a number moves as little as it can, and stays in its range" {
  expect offered_for("m > 2 and m < 8", "m = 6") == ["m=8 shown"]
  expect offered_for("m <= 9", "m = 6").is_empty()
  expect offered_for("n >= m", "n = 4\nm = 2") == ["n=1 shown", "m=5 shown"]
  expect offered_for("n < 9223372036854775807", "n = -9223372036854775808")
    == ["n=9223372036854775807 shown"]
}

test "the fixes are those that the plain model finds by trying every value" (world: World) {
  fleet = world.loaded()
  for at, model in fleet.models {
    for entry in 0..entry_count {
      found = find(fleet.setup, EntryId(entry), model.values)
        .map(fix => "{fleet.setup.settings[fix.setting].name}={fix.value} {fix.outcome}")
      expected =
        world.fixes(entry, world.saved(at)).map(fix => "s{fix.which}={fix.value} {fix.outcome}")
      expect found.sorted() == expected.sorted()
    }
  }
}
