// Runs the built program on far more than real firmware has: 20,000 options and 30 models, with one
// option whose condition has 1,000 parts. Each screen has to appear within the wait's limit.
import io
import ./driver

const menu_count = 200
const options_per_menu = 100
const option_count = menu_count * options_per_menu
const model_count = 30

fn menus() -> Text {
  var text = "action \"Needle\"\n"
  text.add("  hide if {List.filled_by(1000, at => "o{at + 1} < 500").join(" and ")}\n")
  for menu in 0..menu_count {
    text.add("menu \"Menu {menu}\"\n  gray if o{menu} == 7\n")
    for at in menu * options_per_menu..(menu + 1) * options_per_menu {
      text.add("  option o{at} \"Option {at}\": 0..0xFFFFFFFF\n")
      text.add("    hide if o{(at + 1) % option_count} == 3 and not o{at / 2} > 5\n")
    }
  }

  text
}

fn main() {
  io.save("menus.txt", menus())
  var files: List<Text> = ["menus.txt"]
  for model in 0..model_count {
    io.save(
      "m{model}.txt",
      List.filled_by(option_count, at => "o{at} = {(at + model) % 10}\n").join(""),
    )
    files.push("m{model}.txt")
  }

  var program = driver.start(files)
  program.wait_for("Menu 0")
  program.press("/needle", "1 match")
  program.press("\r", "1,000 single setting changes would reveal it.")
  program.press("\r", "Where it's used")
  program.press("c", "Compare Menu 0 > Option 1")
  program.press("d", "Models 1 to 3 of 30")
  program.press("/option 19999\r", "Menu 199 > Option 19999")
  program.press("/needle\r", "It is hidden on m0")
  program.press_promptly("s", "1 step would reveal it")
  program.press_promptly("t", "[m0 (tried)]")
  program.press_promptly("w", "from 1 to 500")
  program.press_promptly("\rt?\r", "it's missing")
  program.press_promptly("xtried.txt\r", "Exported m0 to tried.txt")
  program.press_promptly("uuw", "Nothing differs")
  program.quit()

  if io.read_text("tried.txt") != io.read_text("m0.txt").replace("\no1 = 1\n", "\n") {
    panic("the export isn't m0 without o1")
  }
}
