// Follows a vanished option from the search to its fix in the built program, and then exports the
// fixed model and loads that.
import io
import ./driver

const menus: Str = embed "../examples/menus.txt"
const office: Str = embed "../examples/office-14.txt"
const travel: Str = embed "../examples/travel-13.txt"

fn main() {
  io.save("menus.txt", menus)
  io.save("office-14.txt", office)
  io.save("travel-13.txt", travel)

  var program = driver.start(["menus.txt", "office-14.txt", "travel-13.txt"])
  program.wait_for("Startup")
  program.press("\t/usb\r", "It is hidden on travel-13")
  program.wait_for("Set fast_boot to off to reveal it.")
  program.press("\r", "By model: office-14 off, travel-13 on")
  program.press("\x1b", "Causes and fixes")
  program.press("c", "* fast_boot")
  program.press("/usb\rst", "[travel-13 (tried)]")
  program.press("xtravel-13.txt\r", "Can't write travel-13.txt: it already exists.")
  program.press("nowhere/a.txt\r", "Can't write nowhere/a.txt: no such file or folder.")
  program.press("fixed.txt\r", "Exported travel-13 to fixed.txt")
  program.quit()
  if io.read_text("travel-13.txt") != travel or io.exists("nowhere") {
    panic("a refused export changed something")
  }

  var again = driver.start(["menus.txt", "travel-13.txt", "fixed.txt"])
  again.wait_for("Startup")
  again.press("\t/usb\r", "It is shown on fixed")
  again.quit()
}
