import ./screen { after, down, escape }

const startup = "{down}\r"

test "a menu has just what the model would show" {
  office = after(startup)
  expect office.shows("USB Boot [on] Network Boot >") and not office.shows("hidden entr")
  expect office.shows("Boot Mode [uefi] grayed out")

  travel = after("{startup}\t")
  expect not travel.shows("USB Boot") and not travel.shows("Network Boot")
  expect travel.shows("2 hidden entries left out")
}

test "an entry that a missing value might hide is listed as that" {
  prototype = after("{startup}\t\t")
  expect prototype.shows("Fast Boot [?]") and prototype.shows("USB Boot [on] may be hidden")
}

test "h lists the hidden entries too" {
  expect after("{startup}\th").shows("USB Boot [on] hidden Network Boot > hidden")
  expect not after("{startup}\thh").shows("USB Boot")
}

test "a menu says so if the model that's switched to hides it" {
  travel = after("{startup}{down.repeat(4)}\r\t")
  expect travel.shows("This menu is hidden on travel-13. 3 hidden entries left out")
}

test "Esc comes back to the row that was opened" {
  expect after("{startup}{down}{escape}").highlighted() == ["Startup >"]
}
