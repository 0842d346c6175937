# Hidden Setup Options

Browses a laptop's firmware menus as each model would show them, and explains which conditions hide or gray out each option. It runs full screen in a terminal, and only reads its files.

Build it, and then give it a description of the menus and each model's saved settings:

    stet build
    tmp/main examples/menus.txt examples/office-14.txt examples/travel-13.txt examples/prototype.txt

USB Boot has vanished on travel-13. Press Tab to choose that model, type `/usb` and press Enter. The page highlights `fast_boot == on` and `boot_delay < 3`, and offers two fixes. Enter jumps to the selected setting, Esc comes back, and `c` compares the models.

| Key | What it does |
|-|-|
| Up, Down, Enter | Select a row, and open it |
| Esc | Go back to the last page |
| Tab, Shift-Tab | Switch model. Outside a search, so do Right and Left |
| `/` | Search all the options, including hidden ones |
| `h` | In a menu, list its hidden entries too |
| `e` | In a menu, explain the selected entry, even if it's a menu |
| Backspace | In a menu, go up to the one around it |
| PgUp, PgDn | In an explanation, scroll the conditions |
| `m` | Go to the entry's place in the menus |
| `c` | Compare the entry, and the settings that it depends on, across models |
| `d` | List every entry whose visibility differs between models |
| `q`, Ctrl-C | Quit. In a search, `q` is just a letter |

## The files
A description nests by indenting with spaces. `#` starts a comment.

    fact lan "Wired network port": absent, fitted     # hardware, which no fix can change
    variable oem "Maker's menus": locked, unlocked    # saved, but in no menu

    menu "Network Boot"
      hide if lan == absent or oem == locked
      option pxe "PXE Boot": off, ipv4, ipv6
        help "Starts from a server."
      option retries "PXE Retries": 0..9
        gray if pxe == off
      action "Boot Now"
        hide if not (pxe != off and retries > 0)

- `hide if`, `gray if` and `help` go directly under their menu, option or action. An entry may have several conditions, and any one of them is enough.
- A condition joins comparisons with `not`, `and`, `or` and parentheses, and may be just `true` or `false`. Choices are compared by `==` and `!=`. Numbers also take `<`, `<=`, `>` and `>=`, and may be compared with another numeric setting.
- Names and choices are made of ASCII letters, digits, `_` and `-`, and a name starts with a letter. Numbers are decimal, or hexadecimal after `0x`. In quotes, `\"` is a quote.

A model is named after its file, which has a line for each saved value. One that's left out is missing, and is shown as `?`.

    lan = fitted
    oem = unlocked
    retries = 3

## What's proved
These hold for any menus and values, once they've been read:
- An entry is called hidden just when a hiding condition holds on it or on a menu around it. The same goes for graying out an entry that's sure not to be hidden. The conditions that are blamed for hiding it are exactly those that hold, each with the entry or menu that it's written on.
- A comparison is unknown just when one of its values is missing, and a condition with an unknown part is unknown unless its other parts settle it. What's called hidden, or sure not to be, stays so whatever the missing values turn out to be.
- The parts that are picked for highlighting are enough to decide a true or false condition. For an unknown one, there's at least one, and each lacks a value.
- Every fix sets one setting that isn't hardware to a value that it allows. Afterward nothing hides the entry, whatever the missing values are. A fix for a grayed-out entry enables it.

## What's only tested
- That a fix is offered whenever a single change would do. This, the six comparisons and the reading of both files are tested against a plain model that tries every value.
- That parts which don't decide a condition aren't highlighted.
- The messages for mistakes in files, the search, the comparison of models, the keys, and all that's drawn, including the sentence that names a menu.
- Size: the built program is run on 20,000 options and 30 models.
