# Reviews

## 2027-01-07, at 8445af2: no bug found
The built program was driven in a real terminal.
- **Exports:** about 40 names, including taken ones, folders, live and dangling links, `..` after a link, a pipe, devices, spaces, accents, and 255 and 256 bytes. Also names that were pasted or typed ahead, a working folder that had been removed, and a model's file replaced while in use. Each file went where its name said or was refused with a reason, and none was replaced.
- **Steps:** about 2,900 generated setups with missing values and numbers compared with each other, against a separate search of every value. The number of steps and "No steps would work" always agreed, and each step could be taken. Each of the 1,130 lists was then tried and exported, and the file had the right values.
- **Files:** choices spelled like keywords or numbers, both 64-bit limits, CR LF, a byte-order mark, an escape code in a title, one model twice, a model from a pipe, swapped arguments and files cut short.
- **Size:** with 20,000 options and 30 models, loading, searching, `d` and an export each took under a second, and the export left a scrolled page as it was. 6,000 random keys on screens from 80x24 down to 5x2 showed no panic. The slowest thing was opening an entry whose one condition reads 20,000 settings, at 5 s.

### For the owner to decide
These follow from stated rules or limits, but could hurt a user.

1. **"No steps would work" can be said when one would, if a value is missing.** Take this description, and a model with just `mode = basic`:

       fact memory "Memory": 1..256
       option mode "Mode": basic, expert
       action "Tune"
         hide if mode == basic or memory > 256

   Setting Mode to expert reveals Tune for every memory that's allowed. But no fix is offered, and `s` says "No steps would work", without naming the missing value. That follows from NOTES.md's rule that a range doesn't settle a missing value, though a reader of its rules 4 and 10 would expect the step. `tpm == on and tpm == off` with `tpm` missing gets the same answer. Should the page say that a missing value is in the way?
2. **The search for steps gives up sooner than README.md suggested.** It says so each time, and steps exist in all of these:
   - 17 rules like `hide if a1 == off and b1 == off`, on separate options that are all off. 16 work. README.md said "a few dozen".
   - Five separate pairs of 0..100 in `gray if a1 >= b1 or a2 >= b2 or …`, each at 80 and 75. Four work.
   - Six numbers of 0..100 that have to rise, as in a fan curve, saved as 90, 80, … 40. Five work.
   - One range with 4,200 rules like `hide if n == 7`, where one step would do. 4,000 work. NOTES.md says that a wide range compared only with fixed numbers doesn't make it give up, which is true of the width but not of the count.
3. **A model's file that's cut off inside a number loads without a warning.** office-14's, cut after `memory_gb = 1` where it had 16, gives "hidden" for Video Memory, because of `memory_gb < 8`. The only signs are the later values' `?` and the lack of a last line ending. Should that lack be pointed out?

## 2027-01-07, at f4fc538: one minor bug
The built program was driven in a real terminal, in places that the last review left.
- **The terminal:** pastes into a menu, a search and both questions, Ctrl and Alt keys, Ctrl-Z and a resize in the middle of an export, `NO_COLOR`, vt100, a terminal with no size, and piped input or output. An export that met a limit on file size said so, and left no file.
- **Moving about:** 150 runs of 50 random moves gave the same screen whether the keys came one at a time or all at once. Opening a page, going around the models and pressing Esc brought back the same screen, in all 681 tries.
- **How far a step moves a number:** 1,005 generated setups of three numbers that lock each other, some at the 64-bit limits, against a separate search of every value. The steps were always the fewest, and each went to the nearest value, the lower on a tie. For 1,800 entries in generated setups of 600 options with tangled conditions, the search never gave up.
- **Text:** titles with `#`, backslashes, a tab, Japanese and emoji, help that looks like a condition, values too long for their columns, 400 choices, a row taller than its list, and file names that aren't UTF-8.
- **Size:** 5,000 models, menus 1,000 deep, and 20,000 options with long help under a condition of 300 parts, on 30 models. The slowest thing was loading that last one, at 1.1 s.

### Bug
1. **Two models get the same name when their files' names aren't UTF-8.** A zip file made on Windows can leave such names. These two are 测试 ("test") and 量产 ("production") in GBK. In bash:

       mkdir units
       cp examples/office-14.txt units/$'\xb2\xe2\xca\xd4.txt'
       cp examples/travel-13.txt units/$'\xc1\xbf\xb2\xfa.txt'
       tmp/main examples/menus.txt units/*

   Type `/usb`, and then press Enter, Tab and `c`.

   **The right answer** is two names that differ, or a refusal of the paths. Rule 7 in NOTES.md says that two different paths never give their models the same name, and README.md has that under "What's proved".

   **The program** calls both models `????`, with no warning. It says "It is shown on ????", and after Tab, "It is hidden on ????". Both columns of `c` and `d` are headed `????`, and an export says "Exported ???? to …". Only their order tells which laptop has lost the option. The Latin-1 names `$'caf\xe8.txt'` and `$'caf\xe9.txt'` are likewise both `caf?`.

### For the owner to decide
1. **An Alt key closes a question, and the rest of the answer then runs as commands.** Alt and a key count as Esc and that key. That looks deliberate, but a shell's user may press Alt-Backspace to delete a word of a path. On travel-13, type `/boot mode`, Enter, `s`, `x` and `repro`, and press Alt-Backspace.
   - Going on with `test.txt` and Enter tries the two steps, and exports those changed values to a file named `t`. The screen does mark the trial and name the file.
   - Going on with a name that starts with `q` quits at once, and any trials that were to be exported are lost.

   Should Alt keys edit the answer, or be ignored, while a question is open?
