# Hidden Setup Options

Browses a laptop's firmware menus as each model would show them, explains which conditions hide or gray out each option, and gives the steps that bring one back. It runs full screen in a terminal. It can export a model's values to a new file, and never changes one that's already there.

Build it, and then give it a description of the menus and each model's saved settings:

    stet build
    tmp/main examples/menus.txt examples/office-14.txt examples/travel-13.txt examples/prototype.txt

USB Boot has vanished on travel-13. Press Tab to choose that model, type `/usb` and press Enter. The page highlights `fast_boot == on` and `boot_delay < 3`, and offers two fixes. Enter jumps to the selected setting, Esc comes back, and `c` compares the models.

| Key | What it does |
|-|-|
| Up, Down, Enter | Select a row, and open it |
| Esc | Go back to the last page |
| Tab, Shift-Tab | Switch model. Outside a search, so do Right and Left |
| `/` | Search all the options, including hidden ones |
| `h` | In a menu, list its hidden entries too |
| `e` | In a menu, explain the selected entry, even if it's a menu |
| Backspace | In a menu, go up to the one around it |
| PgUp, PgDn | Scroll an explanation, or a setting's values if they don't fit. Elsewhere, move through the rows |
| `m` | Go to the entry's place in the menus |
| `c` | Compare the entry, and the settings that it depends on, across models |
| `d` | List every entry whose visibility differs between models |
| `s` | Give the steps that would reveal or enable the entry |
| `v` | Open an option's setting, with its value on each model |
| `t` | Try the selected fix, or all the steps. On a setting's page, ask for a value to try |
| `u` | Undo the model's last trial |
| `w` | List what the model's trials changed |
| `x` | Export the model's values, trials included, to a new file |
| `q`, Ctrl-C | Quit |

In a search, letters are just typed. The foot of each page gives the keys that apply there.

In a search or a question, Alt with B, F, Left or Right moves by a word, and Alt with Backspace or D deletes one. Other Alt keys do nothing, and nor does any on another page. A key that comes within 50 ms of Esc counts as an Alt key.

## Steps and trials
A fix is one change, which a tester may not be able to make. `s` gives the fewest steps that they can follow in the model's own menus, each on an option that's shown at that moment. On travel-13, `/boot mode`, Enter and `s` give two: set the Administrator Password, and then turn Secure Boot off. The other entries that would end up different are listed below them.

`t` tries those steps, a fix, or any value of any setting, even hardware. Write the value as in a model's file, or `?` for missing. Every page then answers as if the file held it, and marks the model as tried. Trials add up, and last until you undo them or quit.

**Missing values.** Steps are given only if they're sure to work. If there are none, `s` searches again, supposing that every comparison with a missing value comes out well, whatever its range and the other comparisons say.
- If there are still no steps, it says "No steps would work". That's true whatever the missing values are, as for PXE Boot on prototype.
- Otherwise it says "No steps are sure to work", as for Chip State on prototype, and lists the missing settings that may be why, in the description's order. Enter opens one, and `t` there tries a value.
- A missing setting is listed if a condition in the way reads it. That's one on the entry or its menus, on an option that might help with those, on one that might help to show that option, and so on. Parts that are settled by known values which no step can change, or needs to, don't count. Nor does the graying of an entry that's sure to be hidden.
- That lists every missing setting that could change the answer. Where it's hard to tell, it's cautious: the values that would help may contradict each other, or a listed one may turn out not to matter.
- Both searches share the limit below. If the second reaches it, the answer is the cautious one, and it may list every missing setting that the entry's conditions lead to, settled or not.

**The search's limit.** It gives up after 50 million units of work, and says so. A unit is about one comparison tested, and each combination of values that's looked at costs at least 50 more, so it never looks at more than a million. That took at most half a second when it was measured.
- Options that no relevant condition reads cost nothing. One that can never be shown, or that no relevant condition wants changed, is set aside before the search starts.
- A range that's compared only with fixed numbers, facts or variables costs the same however wide it is.
- Steps that don't affect each other are tried in just one order, so a list of 1,000 can be found.
- What does reach the limit is about 17 independent either-or choices, one range compared with over 4,000 fixed numbers, or numbers that are compared with each other. Steps for a few such numbers are usually found at any width, but five or six that all have to move can be too many. Showing that there are no steps can mean trying every value: two of 0..255 are within the limit, and three of 0..100 aren't.

## Exporting
To keep what you tried, press `x` on any page but the search, type a file's name and press Enter. Esc cancels. Give that file on the command line later, and it's a model like any other.
- The name is a path, taken as typed. A relative one starts from the folder where you started the program.
- The file has a `name = value` line for each setting that has a value, in the description's order, and nothing else. Numbers are in decimal.
- No file is replaced, and no folder is made. If the name is taken or the file can't be written, it says why and asks for another.

## The files
Files are UTF-8. A description nests by indenting with spaces. `#` starts a comment.

    fact lan "Wired network port": absent, fitted     # hardware, which no fix can change
    variable oem "Maker's menus": locked, unlocked    # saved, but in no menu

    menu "Network Boot"
      hide if lan == absent or oem == locked
      option pxe "PXE Boot": off, ipv4, ipv6
        help "Starts from a server."
      option retries "PXE Retries": 0..9
        gray if pxe == off
      action "Boot Now"
        hide if not (pxe != off and retries > 0)

- `hide if`, `gray if` and `help` go directly under their menu, option or action. An entry may have several conditions, and any one of them is enough.
- A condition joins comparisons with `not`, `and`, `or` and parentheses, and may be just `true` or `false`. Choices are compared by `==` and `!=`. Numbers also take `<`, `<=`, `>` and `>=`, and may be compared with another numeric setting.
- Names and choices are made of ASCII letters, digits, `_` and `-`, and a name starts with a letter.
- In quotes, backslashes stay as they're written, except directly before a quote. There each pair is one backslash. If one is left over, the quote is part of the text, and otherwise it closes the text. So `"14\" panel"` is `14" panel`, and `"\EFI\BOOT\\"` is `\EFI\BOOT\`.
- Numbers are decimal, or hexadecimal after `0x`, and go from -9223372036854775808 to 9223372036854775807. A range or a comparison with a number outside those limits is refused. A choice may still be spelled like one.

A model's file has a line for each saved value. One that's left out is missing, and is shown as `?`.

    lan = fitted
    oem = unlocked
    retries = 3

If a file's very last character is part of a value, it may have been cut short, as from `16` to `1`. It still loads, but the first screen warns of it until the next key, with its path and line, and counts any other such files. A cut between lines can't be noticed: the values after it are just missing.

A model is named after its file, without the extension, and has that name on every page. A message about a file gives its whole path.
- Files that would get the same name are named by their paths as they were typed, without the leading folders that all of those paths share. So `exports/v1/travel.txt`, `exports/v2/travel.txt` and `exports/v2/office.txt` are `v1/travel.txt`, `v2/travel.txt` and `office`.
- The file's name goes too, if every model has exactly that file name and each still has a folder left. So `exports/office-14/settings.txt` and `exports/travel-13/settings.txt` are `office-14` and `travel-13`.
- If that would give two different paths one name, no path is shortened.
- A byte that isn't UTF-8 or a control character can't be shown, and most are drawn as `?`. If that would give two different paths one name on screen, the program exits with 2, and says by their positions which two models need renaming. Otherwise such files load. Readable names that merely look alike, such as a Latin `a` and a Cyrillic `а`, aren't caught.

## What's proved
These hold for any menus and values, once the files have been read. They're about the answers that the program gives, and don't rule out a crash in place of an answer.

A value that a setting "allows" is one that passes the program's own test. That this test accepts just the listed choices, or the numbers in the range, is only tested.

**Visibility**
- A comparison means what its sign says, and is unknown just when one of its values is missing. `not` swaps true and false. A condition with an unknown part is unknown unless its known parts settle it. A missing value's range or choices never do: with `n` in 0..9 and missing, `n > 100` is unknown.
- An entry is called hidden just when a hiding condition holds on it or on a menu around it, and "may be hidden" when none holds but one is unknown. The same goes for graying out an entry that's sure not to be hidden. The visibilities that are stored for each model are these.
- What's called hidden, or sure not to be, stays so whatever the missing values turn out to be.

**Explanations**
- The conditions that are blamed are exactly those that give the entry its visibility, each with the entry or menu that it's written on. Unless the entry is shown, there's at least one.
- The sentence opens with the entry's visibility and names each menu that's to blame. That menu has the same visibility itself.
- A comparison is highlighted unless it's overruled, as the false side of a true `or` is. The highlighted ones are enough to decide a true or false condition. In an unknown condition, at least one is highlighted, and each of those lacks a value.
- The text that's handed to the screen is the condition as written, with just those comparisons marked. Finding where each one starts and ends in the line is only tested.
- The menus offered for a jump are just those to blame. The settings offered are just those that are highlighted in the blamed conditions, or where a comparison is unknown, just its missing ones. A hidden entry stays hidden as long as those settings keep their values.

**Fixes**
- Every fix sets one setting that isn't hardware to a value that it allows. Afterward nothing hides the entry, whatever the missing values are. A fix for a grayed-out entry enables it, and every fix records exactly the visibility that the entry then has.
- If a single change would do, one is offered: every choice that works, and for a number, the nearest that works. A change that leaves one of the conditions in the way unknown doesn't count, even if it would work for every value that the missing setting allows.
- That rule assumes fewer than four billion values, all of them allowed. It's proved that a model's file is accepted only if all of its values are allowed.

**Steps**
- Each step sets an option to a value that it allows, and that option is shown at that moment. After the last, nothing hides the entry, and if nothing hid it before, nothing grays it out. All of that holds whatever the missing values are. This is checked on every search, and it's proved that steps are given only if they pass.
- The visibility that the entry is said to end with is right, and the other entries that are listed are just those that would change, each with its true visibility before and after.
- An entry is called already shown just when it is.
- "No steps are sure to work" comes with at least one setting, and each of them is missing.
- That the steps are the fewest, that numbers move no further than they have to, that "No steps would work" is true, and that the right missing settings are listed are only tested.

**Trials**
- A trial or an undo changes nothing of the menus, of another model, or of the values that were read from the model's file.
- A trial sets the values that it names and leaves the rest, and one that changes nothing isn't recorded. An undo drops just the last trial, which brings back the values and visibilities from before it.
- A model counts as tried just when its values differ from its file's. A typed value is accepted only if its setting allows it.
- `w` lists a setting or an entry just when its value or its visibility differs from the file's.
- Which trial a key or a typed value makes, and drawing the mark, are only tested.

**Exports**
- Read with the same description, an export's text gives exactly the model's values, and what's missing stays missing. This is checked on every export, by reading the text back, and it's proved that the text is saved only if it passes.
- An export is announced only after Stet's file library reports that it has saved the present model's values as a new file.
- It's only tested that the library saves all of the file or none, that the file gets the name that was typed, that the message names the right model and file, and how the lines are ordered and spelled.
- Writing it changes no model or trial, and leaves the page, the row and the way back as they were. That the keys typed into the question don't reach the page is only tested.

**Lists**
- A search lists an entry whose title has every word of the query, in any case, whether or not it's hidden. Splitting the query into words, folding its case, and matching accents that are encoded differently are only tested.
- `d` lists an entry just when two models give it different visibilities. A setting counts as differing just when two models disagree on it.
- A menu lists just its own entries, without the hidden ones unless they're asked for.
- After every move, trial and undo, the rows of a menu, a search, an explanation, `d` and `w` are those for the present page and model, and so are the steps that `s` gives.

A word that's read as a number gives exactly the number that it spells. It's refused just when it spells none, or one outside the limits, and those two are told apart. Splitting a line into words, and what's then done with the number or the refusal, are only tested.

Two different paths never give their models the same name: the shortened names are checked on every run, and the ones that replace them after a clash are proved to differ. That's about the names as texts. Which name a model gets, and that two are refused if unreadable characters would make them the same on screen, are only tested. The compiler also checks that the program does nothing to files but read them and save new ones.

## What's only tested
The proofs mostly start after the files are read, and stop before anything is drawn. Most of the rest is compared with a plain model, src/plain_model.tests, on generated setups with five entries, four settings and three models. Those have facts, options, negative numbers and missing values. They're written out as files, and the tests press keys and read the screen.
- Against that model: that the files are read as they're meant, the whole sentence, which text is in reverse video or underlined, the order of the conditions, the wording of the fixes, that only one number is offered for a setting, the page that each row of an explanation opens, and the rows of a menu, a setting, a comparison, `d` and the steps.
- Against that model too, after up to eight trials, undos and switches of model: the rows of `w`, the mark, and that a menu, an explanation, a comparison, the steps and `d` are as if the files held the tried values.
- Against that model too: the lines of an export, and that one made after up to six trials loads as the tried values.
- On a simulated disk that's full, or that fails or loses power at each call in turn: that an exported file is whole or absent, and is there if it was announced. Of several exports to one name at once, just one succeeds.
- Against a plain search that tries every value of every option: the number of steps, how far each number moves, and whether there are any. That's on the same setups, and on generated ones with up to seven options that lock each other, or three numbers that have to line up.
- Against that search too, with the missing values filled in at random: that "No steps would work" stays true, and that a missing setting that isn't listed doesn't change the number of steps.
- On generated widths: that no more neighboring models would fit in `c` and `d`.
- Against a model of its own: a search by names, help texts and menus' titles, for facts, and the order of the matches.
- Against another: the models' names, for up to five paths that share folders and file names.
- On every condition of four parts, apart from mirror images: that a part is highlighted just if some answer depends on it.
- On generated texts of many lengths: that every word a page has on a vast screen can be read on one of 24 rows and 60 to 100 columns, by selecting rows, scrolling and switching model.
- On generated bytes: that a bad line in either kind of file is reported with its number.
- On generated numbers of up to 128 bits: that one in a range or a comparison is read exactly, or refused with its line as out of range.
- On every two moves from three pages: that a new page or model doesn't inherit the last one's scrolling.
- On each kind of page, with no text to edit: that Alt does nothing with any ASCII key but Esc, or any key that moves. On generated keys: that none typed into a question or the search runs as a command.
- On names with up to two unreadable characters, of each kind: that two which are drawn alike in the top line, a sentence, a title or a column's heading are refused.
- On a file that's cut at every place: that there's a warning just if it loads and ends in a value.
- On every text of up to five backslashes, quotes and `#`: that it can be written in quotes and read back.
- By examples: the wording of the mistakes in files, the other keys and the exit codes. Random keys at random sizes cause no panic.
- Size: the built program is run on 20,000 options and 30 models. There, each trial, export and search for steps has to answer within two seconds, as do two searches among 20,000 options that give up, and one that lists 20,000 missing values.

It's checked at run time that each entry comes after its menu, and that there's a model. So are indexes and arithmetic, and it isn't proved that none of those checks can fail.
