import ./screen { after, down, escape }

test "hidden options are found, and marked" {
  travel = after("\t/pxe")
  expect travel.shows(
    "PXE Boot Startup > Network Boot hidden PXE Retries Startup > Network Boot hidden"
  )
  expect travel.shows("2 matches")
  expect after("/pxe\t").lines() == travel.lines()
}

test "Enter explains the selected match, and Esc comes back to it" {
  var travel = after("\t/pxe{down}\r")
  expect travel.shows("Startup > Network Boot > PXE Retries It is hidden on travel-13")
  travel.press(escape)
  expect travel.highlighted() == ["PXE Retries Startup > Network Boot hidden"]
  travel.press(" boot i")
  expect travel.shows("pxe boot i") and travel.shows("1 match")
}

test "a menu that's found is explained, and a fact opens its page" {
  expect after("/memory tuning\r").shows("Advanced > Memory Tuning It is hidden on office-14")
  expect after("/wired\r").shows("On office-14 it's fitted")
}

test "letters that are keys elsewhere are typed into the query" {
  shown = after("/qmhe/\r")
  expect shown.shows("qmhe/") and shown.shows("0 matches") and not shown.session.has_quit()
}
