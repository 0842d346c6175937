# Hidden Setup Options

Browses a laptop's firmware menus as each model would show them, and explains which conditions hide or gray out each option. It runs full screen in a terminal, and only reads its files.

Build it, and then give it a description of the menus and each model's saved settings:

    stet build
    tmp/main examples/menus.txt examples/office-14.txt examples/travel-13.txt examples/prototype.txt

USB Boot has vanished on travel-13. Press Tab to choose that model, type `/usb` and press Enter. The page highlights `fast_boot == on` and `boot_delay < 3`, and offers two fixes. Enter jumps to the selected setting, Esc comes back, and `c` compares the models.

| Key | What it does |
|-|-|
| Up, Down, Enter | Select a row, and open it |
| Esc | Go back to the last page |
| Tab, Shift-Tab | Switch model. Outside a search, so do Right and Left |
| `/` | Search all the options, including hidden ones |
| `h` | In a menu, list its hidden entries too |
| `e` | In a menu, explain the selected entry, even if it's a menu |
| Backspace | In a menu, go up to the one around it |
| PgUp, PgDn | Scroll an explanation, or a setting's values if they don't fit. Elsewhere, move through the rows |
| `m` | Go to the entry's place in the menus |
| `c` | Compare the entry, and the settings that it depends on, across models |
| `d` | List every entry whose visibility differs between models |
| `q`, Ctrl-C | Quit. In a search, `q` is just a letter |

## The files
Files are UTF-8. A description nests by indenting with spaces. `#` starts a comment.

    fact lan "Wired network port": absent, fitted     # hardware, which no fix can change
    variable oem "Maker's menus": locked, unlocked    # saved, but in no menu

    menu "Network Boot"
      hide if lan == absent or oem == locked
      option pxe "PXE Boot": off, ipv4, ipv6
        help "Starts from a server."
      option retries "PXE Retries": 0..9
        gray if pxe == off
      action "Boot Now"
        hide if not (pxe != off and retries > 0)

- `hide if`, `gray if` and `help` go directly under their menu, option or action. An entry may have several conditions, and any one of them is enough.
- A condition joins comparisons with `not`, `and`, `or` and parentheses, and may be just `true` or `false`. Choices are compared by `==` and `!=`. Numbers also take `<`, `<=`, `>` and `>=`, and may be compared with another numeric setting.
- Names and choices are made of ASCII letters, digits, `_` and `-`, and a name starts with a letter. In quotes, `\"` is a quote.
- Numbers are decimal, or hexadecimal after `0x`, and go from -9223372036854775808 to 9223372036854775807. A range or a comparison with a number outside those limits is refused. A choice may still be spelled like one.

A model's file has a line for each saved value. One that's left out is missing, and is shown as `?`.

    lan = fitted
    oem = unlocked
    retries = 3

A model is named after its file, without the extension, and has that name on every page. A message about a file gives its whole path.
- Files that would get the same name are named by their paths as they were typed, without the leading folders that all of those paths share. So `exports/v1/travel.txt`, `exports/v2/travel.txt` and `exports/v2/office.txt` are `v1/travel.txt`, `v2/travel.txt` and `office`.
- The file's name goes too, if every model has exactly that file name and each still has a folder left. So `exports/office-14/settings.txt` and `exports/travel-13/settings.txt` are `office-14` and `travel-13`.
- If that would give two different paths one name, no path is shortened.

## What's proved
These hold for any menus and values, once they've been read, and for each call that returns.

**Visibility**
- A comparison means what its sign says, and is unknown just when one of its values is missing. `not` swaps true and false. A condition with an unknown part is unknown unless its other parts settle it.
- An entry is called hidden just when a hiding condition holds on it or on a menu around it, and "may be hidden" when none holds but one is unknown. The same goes for graying out an entry that's sure not to be hidden. The visibilities that are stored for each model are these.
- What's called hidden, or sure not to be, stays so whatever the missing values turn out to be.

**Explanations**
- The conditions that are blamed are exactly those that give the entry its visibility, each with the entry or menu that it's written on. Unless the entry is shown, there's at least one.
- The sentence opens with the entry's visibility and names each menu that's to blame. That menu has the same visibility itself.
- A comparison is picked for highlighting just when no `and` or `or` around it overrules the part that it's in. Those that are picked are enough to decide a true or false condition. For an unknown one, there's at least one, and each lacks a value.
- The text that's handed to the screen is the condition as written, with just the picked comparisons marked. This takes the reader's word for where each comparison starts and ends.
- The menus offered for a jump are just those to blame. The settings are just those in the blamed conditions' picked comparisons, and of an unknown comparison, only the missing ones. A hidden entry stays hidden as long as those settings keep their values.

**Fixes**
- Every fix sets one setting that isn't hardware to a value that it allows. Afterward nothing hides the entry, whatever the missing values are. A fix for a grayed-out entry enables it, and every fix records exactly the visibility that the entry then has.
- If a single change would do, one is offered: every choice that works, and for a number, the nearest that works. This needs fewer than four billion saved values, each of them one that its setting allows. The reader of saved settings is proved to accept only allowed values. That the allowed values are just the listed choices, or the numbers in the range, is only tested.

**Lists**
- A search lists an entry whose title has every word of the query, in any case, whether or not it's hidden. Splitting the query into words, folding its case, and matching accents that are encoded differently are only tested.
- `d` lists an entry just when two models give it different visibilities. A setting counts as differing just when two models disagree on it.
- A menu lists just its own entries, without the hidden ones unless they're asked for.
- After every move, the rows of a menu, a search, an explanation and `d` are those for the present page and model.

A word that's read as a number gives exactly the number that it spells. It's refused just when it spells none, or one outside the limits, and those two are told apart. Splitting a line into words, and what's then done with the number or the refusal, are only tested.

Two different paths never give their models the same name: the shortened names are checked on every run, and the ones that replace them after a clash are proved to differ. Which name a model gets is only tested. The compiler also checks that the program only reads files.

## What's only tested
The proofs mostly start after the files are read, and stop before anything is drawn. Most of the rest is compared with a plain model, src/plain_model.tests, on generated setups with five entries, four settings and three models. Those have facts, options, negative numbers and missing values. They're written out as files, and the tests press keys and read the screen.
- Against that model: that the files are read as they're meant, the whole sentence, which text is in reverse video or underlined, the order of the conditions, the wording of the fixes, that only one number is offered for a setting, the page that each row of an explanation opens, and the rows of a menu, a setting, a comparison and `d`.
- Against a model of its own: a search by names, help texts and menus' titles, for facts, and the order of the matches.
- Against another: the models' names, for up to five paths that share folders and file names.
- On every condition of four parts, apart from mirror images: that a part is highlighted just if some answer depends on it.
- On generated texts of many lengths: that every word a page has on a vast screen can be read on one of 24 rows and 60 to 100 columns, by selecting rows, scrolling and switching model.
- On generated bytes: that a bad line in either kind of file is reported with its number.
- On generated numbers of up to 128 bits: that one in a range or a comparison is read exactly, or refused with its line as out of range.
- On every two moves from three pages: that a new page or model doesn't inherit the last one's scrolling.
- By examples: the wording of the mistakes in files, the other keys and the exit codes. Random keys at random sizes cause no panic.
- Size: the built program is run on 20,000 options and 30 models.

It's checked at run time that each entry comes after its menu, and that there's a model. So are indexes and arithmetic, and it isn't proved that none of those checks can fail.
