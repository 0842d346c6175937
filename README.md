# Hidden Setup Options

A tester reports that a firmware option has vanished on one laptop model, and this program tells you why. It browses the setup menus as each model would show them, explains which conditions hide or gray out an option, and gives the steps that bring it back. It runs full screen in a terminal, and never changes your files.

## Find a vanished option
Build the program, and give it a description of the menus, followed by each model's saved settings:

    stet build
    tmp/main examples/menus.txt examples/office-14.txt examples/travel-13.txt examples/prototype.txt

In these examples, USB Boot has vanished on travel-13.

1. Press Tab to choose travel-13.
2. Type `/usb` and press Enter. The page says that USB Boot is hidden, and highlights `fast_boot == on` and `boot_delay < 3` as the reasons. Below that are those two settings and two *fixes*, each a single change that would reveal it.
3. Press Enter to jump to the selected setting, and Esc to come back.
4. Press `c` to compare the three models, and `q` to quit.

## Write your own files
The description lists the *entries*, which are menus, options and actions, and nests them by indenting with spaces. Files are UTF-8, and `#` starts a comment. Save this as `menus.txt`:

    fact lan "Wired network port": absent, fitted     # hardware, which no fix can change
    variable oem "Maker's menus": locked, unlocked    # saved, but in no menu

    menu "Network Boot"
      hide if lan == absent or oem == locked
      option pxe "PXE Boot": off, ipv4, ipv6
        help "Starts from a server."
      option retries "PXE Retries": 0..9
        gray if pxe == off
      action "Boot Now"
        hide if not (pxe != off and retries > 0)

An option, a fact or a variable is a *setting*. It has a name, a title, and either a list of choices or a range of numbers.

`hide if`, `gray if` and `help` go directly under their entry. An entry may have several conditions, and any one of them is enough. A menu's conditions also hide or gray out everything inside it.

A condition joins comparisons with `not`, `and`, `or` and parentheses, or is just `true` or `false`. Choices are compared by `==` and `!=`. Numbers also take `<`, `<=`, `>` and `>=`, and may be compared with another numeric setting.

A model's file has a line for each saved value. Save this as `lab.txt`:

    lan = fitted
    oem = unlocked
    retries = 3

Now run `tmp/main menus.txt lab.txt`, and press Enter. The file leaves out `pxe`, so that value is *missing* and is shown as `?`. The program never guesses a missing value, so it says that PXE Retries "may be grayed".

## Keys
The foot of each page gives the keys that apply there. In a search, letters are just typed.

| Key | What it does |
|-|-|
| Up, Down, Enter | Select a row, and open it |
| Esc | Go back to the last page |
| Tab, Shift-Tab | Switch model. Outside a search, so do Right and Left |
| `/` | Search all the options, including hidden ones |
| `h` | In a menu, list its hidden entries too |
| `e` | In a menu, explain the selected entry, even if it's a menu |
| Backspace | In a menu, go up to the one around it |
| PgUp, PgDn | Scroll an explanation, or a setting's values if they don't fit. Elsewhere, move through the rows |
| `m` | Go to the entry's place in the menus |
| `c` | Compare the entry, and the settings that it depends on, across models |
| `d` | List every entry whose visibility differs between models |
| `s` | Give the steps that would reveal or enable the entry |
| `v` | Open an option's setting, with its value on each model |
| `t` | Try the selected fix, or all the steps. On a setting's page, ask for a value to try |
| `u` | Undo the model's last trial |
| `w` | List what the model's trials changed |
| `x` | Export the model's values, trials included, to a new file |
| `q`, Ctrl-C | Quit |

## Steps, trials and exports
A tester may not be able to make a fix, since its own option may be hidden or grayed out. `s` gives the fewest *steps* that they can follow in the model's own menus. On travel-13, type `/boot mode`, and press Enter and `s`. There are two steps: set the Administrator Password, and then turn Secure Boot off. The other entries that would end up different are listed below them.

`t` makes a *trial* of those steps, of a fix, or of any value that a setting allows, even if it's hardware or no condition reads it. Write the value as in a model's file, or `?` for missing. Every page then answers as if that model's file held it, and marks the model as tried. Trials add up, and last until you undo them or quit.

To keep what you tried, press `x` on any page but the search, type a new file's name and press Enter. Esc cancels. Give that *export* on the command line later, and it's a model like any other.

## Finer rules and limits
NOTES.md has the smaller rules that aren't here.

### Missing values
A missing value makes a condition unknown unless its known parts settle it. A setting's range or choices never do: with `n` in 0..9 and missing, `n > 100` is unknown. A change that leaves a condition in the way unknown isn't a fix.

Likewise, steps are given only if they're sure to work. If there are none, `s` searches again, supposing that every comparison with a missing value comes out well, whatever its range and the other comparisons say.
- If there are still no steps, it says "No steps would work". That's true whatever the missing values are, as for PXE Boot on prototype.
- Otherwise it says "No steps are sure to work", as for Chip State on prototype, and lists the missing settings that may be why, in the description's order. Enter opens one, and `t` there tries a value.
- A missing setting is listed if a condition in the way reads it. That's one on the entry or its menus, on an option that might help with those, on one that might help to show that option, and so on. Parts that are settled by known values which no step can change, or needs to, don't count. Nor does the graying of an entry that's sure to be hidden.
- That lists every missing setting that could change the answer. Where it's hard to tell, it's cautious: the values that would help may contradict each other, or a listed one may turn out not to matter.
- Both searches share the limit below. If the second reaches it, the answer is the cautious one, and it may list every missing setting that the entry's conditions lead to, settled or not.

### The limit on the search for steps
The search gives up within two seconds, after 50 million units of work, and says so. A unit is about one comparison tested. Each combination of values costs at least 50 more, so the search never looks at more than a million.
- Options that no relevant condition reads cost nothing. One that can never be shown, or that no relevant condition wants changed, is set aside before the search starts.
- A range that's compared only with fixed numbers, facts or variables costs the same however wide it is.
- Steps that don't affect each other are tried in just one order, so a list of 1,000 can be found.
- What does reach the limit is about 17 independent either-or choices, one range compared with over 4,000 fixed numbers, or numbers that are compared with each other. Steps for a few such numbers are usually found at any width, but five or six that all have to move can be too many. Showing that there are no steps can mean trying every value: two of 0..255 are within the limit, and three of 0..100 aren't.

### Spelling in files
- Names and choices are made of ASCII letters, digits, `_` and `-`, and a name starts with a letter.
- In quotes, backslashes stay as they're written, except directly before a quote. There each pair is one backslash. If one is left over, the quote is part of the text, and otherwise it closes the text. So `"14\" panel"` is `14" panel`, and `"\EFI\BOOT\\"` is `\EFI\BOOT\`.
- Numbers are decimal, or hexadecimal after `0x`, and go from -9223372036854775808 to 9223372036854775807. A range or a comparison with a number outside those limits is refused. A choice may still be spelled like one.

### Files that may be cut short
If the very last character of a model's file is part of a value, it may have been cut short, as from `16` to `1`. If that value is allowed, the file still loads. The first screen then warns of it until the next key, with its path and line, and counts any other such files. A cut between lines can't be noticed, so the values after it are just missing.

### Models' names
A model is named after its file, without the extension, and has that name on every page. A message about a file gives its whole path.
- Files that would get the same name are named by their paths as they were typed, without the leading folders that all of those paths share. So `exports/v1/travel.txt`, `exports/v2/travel.txt` and `exports/v2/office.txt` are `v1/travel.txt`, `v2/travel.txt` and `office`.
- The file's name goes too, if every model has exactly that file name and each still has a folder left. So `exports/office-14/settings.txt` and `exports/travel-13/settings.txt` are `office-14` and `travel-13`.
- If that would give two different paths one name, no path is shortened.
- A byte that isn't UTF-8 or a control character can't be shown, and most are drawn as `?`. If that would give two different paths one name on screen, the program exits with 2, and says by their positions which two models need renaming. Otherwise such files load. Readable names that merely look alike, such as a Latin `a` and a Cyrillic `а`, aren't caught.

### Exports
- The name is a path, taken as typed. A relative one starts from the folder where you started the program.
- The file has a `name = value` line for each setting that has a value, in the description's order, and nothing else. Numbers are in decimal.
- No file is replaced, and no folder is made. If the name is taken or the file can't be written, the program says why and asks for another.

### Alt keys
In a search or a question, Alt with B, F, Left or Right moves by a word, and Alt with Backspace or D deletes one. Other Alt keys do nothing, and nor does any on another page. A key that comes within 50 ms of Esc counts as an Alt key.

## What's proved
`stet prove` proves these for any menus and values. They're about the answers that the program works out, and don't rule out a crash in place of an answer.

- **Visibility.** Each comparison, `not`, `and` and `or` means what it says. An entry is called hidden just when a hiding condition holds on it or a menu around it, and "may be hidden" when none holds but one is unknown. The same goes for graying out an entry that's sure not to be hidden. What's called hidden, or sure not to be, stays so whatever the missing values are.
- **Explanations.** They blame just the conditions that give an entry its visibility, and there's at least one unless it's shown. They name each menu that's to blame, and offer jumps to just the menus and settings responsible. A condition is given as written, with each comparison marked unless it's overruled, as the false side of a true `or` is. The marked ones are enough to decide it, or if it's unknown, each lacks a value.
- **Fixes.** Each sets one setting that isn't hardware to a value that it allows, and reveals or enables the entry whatever the missing values are. Every choice that would be a fix is offered, and so is the nearest such number, if the model has fewer than four billion values. A model's file loads only if its values are allowed.
- **Steps.** Each sets an option that's shown at that moment to a value that it allows, and the entry ends up revealed or enabled whatever the missing values are. That's checked on every search, and steps are given only if they pass. What they're said to do to each entry is right, and an entry is called already shown just when it is. "No steps are sure to work" lists at least one setting, and only missing ones.
- **Trials.** A trial sets just the values that it names, on one model, and isn't recorded if it changes nothing. An undo brings back the values and visibilities from before it. A model counts as tried just while its values differ from its file's, and `w` lists just the settings and entries that differ.
- **Exports.** An export loads as exactly the model's values. That's checked every time, by reading its text back before it's saved. It's announced only after the file library reports success, and changes no model or trial, nor the page, the row or the way back. The program does nothing to files but read them and save new ones.
- **Lists.** A search lists each entry whose title has every word of the query, hidden or not. A menu lists just its own entries, and the hidden ones only on request. `d` lists just the entries whose visibility differs between models. These lists, an explanation's rows, `w` and the steps are up to date after every move, trial and undo.
- **Numbers and names.** A word that's read as a number gives exactly the number that it spells, and is refused just if it spells none within the limits. Different paths never give two models the same text as their name. Shortened names are checked for that on every run, and the ones that replace them are proved to differ.

## What's only tested
`stet test --scripts` tests the rest. Most pages are compared with a plain model on generated menus, by pressing keys and reading the screen, and the steps are compared with a plain search that tries every value.

- **Files.** Tests check that files are read as they're meant, that a setting allows just its choices or its range, that a mistake is reported with its line, and that a cut file gets its warning. They also check each model's name, the refusal of names that would be drawn alike, and the exit codes.
- **The screen.** Tests check each page's wording, order and marks, where each highlight starts and ends, and the rows of a setting, a comparison and the steps. They also check that long text can be read on a small screen.
- **Keys.** Tests check what each key does, which trial it makes, and that nothing typed into a question or the search runs as a command. Random keys at random sizes cause no crash.
- **Fixes and steps.** Tests check that a setting gets only one number as a fix, that the steps are the fewest, and that they move numbers no further than they have to. They also check that "No steps would work" is true, and that the right missing settings are listed.
- **The search.** Tests check that a query is split into words and matched in any case, how it matches accents, names, help texts and menus' titles, and the order of the matches.
- **Exports.** Tests check the file's name, its lines and the message. On a simulated disk that fills up, fails or loses power, the file is whole or absent, and is there if it was announced. Of several exports to one name at once, just one succeeds.
- **Speed.** The built program is run on 20,000 options and up to 30 models. There each trial, export and search for steps has to answer within two seconds, even if it gives up.
