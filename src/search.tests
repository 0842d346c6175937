import ./description
import ./samples

fn titles_found(query: Str, menus: Str = samples.menus) -> List<Text> {
  setup = description.parse(menus)
  entries(setup, query).map(id => copy setup.entries[id].title)
}

test "words match in any order and any case" {
  expect titles_found(each("usb boot", " BOOT  Usb", "usb_b", "drive")) == ["USB Boot"]
  expect titles_found("usb nothing").is_empty()
  expect titles_found("écran", `action "ÉCRAN"`) == ["ÉCRAN"]
}

test "an entry's own words rank above its menus'" {
  expect titles_found("network")
    == ["Network Boot", "Network Stack", "PXE Boot", "PXE Retries", "HTTP Boot"]
}

test "every entry is found by its title, and by an empty query" {
  all = titles_found("")
  expect all.size == description.parse(samples.menus).entries.size
  for title in all { expect titles_found(title).has(title) }
}

test "facts and variables are found too" {
  setup = description.parse(samples.menus)
  expect settings_outside_menus(setup, "memory").map(id => copy setup.settings[id].name)
    == ["memory_gb"]
}
