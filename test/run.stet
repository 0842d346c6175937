// Follows a vanished option from the search to its fix, in the built program.
import io
import ./driver

const menus: Str = embed "../examples/menus.txt"
const office: Str = embed "../examples/office-14.txt"
const travel: Str = embed "../examples/travel-13.txt"

fn main() {
  io.save("menus.txt", menus)
  io.save("office-14.txt", office)
  io.save("travel-13.txt", travel)

  var program = driver.start(["menus.txt", "office-14.txt", "travel-13.txt"])
  program.wait_for("Startup")
  program.press("\t/usb\r", "It is hidden on travel-13")
  program.wait_for("Set fast_boot to off to reveal it.")
  program.press("\r", "By model: office-14 off, travel-13 on")
  program.press("\x1b", "Causes and fixes")
  program.press("c", "* fast_boot")
  program.quit()
}
