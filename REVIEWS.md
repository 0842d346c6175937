# Reviews

## 2027-01-07, at 8445af2: no bug found
The built program was driven in a real terminal.
- **Exports:** about 40 names, including taken ones, folders, live and dangling links, `..` after a link, a pipe, devices, spaces, accents, and 255 and 256 bytes. Also names that were pasted or typed ahead, a working folder that had been removed, and a model's file replaced while in use. Each file went where its name said or was refused with a reason, and none was replaced.
- **Steps:** about 2,900 generated setups with missing values and numbers compared with each other, against a separate search of every value. The number of steps and "No steps would work" always agreed, and each step could be taken. Each of the 1,130 lists was then tried and exported, and the file had the right values.
- **Files:** choices spelled like keywords or numbers, both 64-bit limits, CR LF, a byte-order mark, an escape code in a title, one model twice, a model from a pipe, swapped arguments and files cut short.
- **Size:** with 20,000 options and 30 models, loading, searching, `d` and an export each took under a second, and the export left a scrolled page as it was. 6,000 random keys on screens from 80x24 down to 5x2 showed no panic. The slowest thing was opening an entry whose one condition reads 20,000 settings, at 5 s.

### For the owner to decide
These follow from stated rules or limits, but could hurt a user.

1. **"No steps would work" can be said when one would, if a value is missing.** Take this description, and a model with just `mode = basic`:

       fact memory "Memory": 1..256
       option mode "Mode": basic, expert
       action "Tune"
         hide if mode == basic or memory > 256

   Setting Mode to expert reveals Tune for every memory that's allowed. But no fix is offered, and `s` says "No steps would work", without naming the missing value. That follows from NOTES.md's rule that a range doesn't settle a missing value, though a reader of its rules 4 and 10 would expect the step. `tpm == on and tpm == off` with `tpm` missing gets the same answer. Should the page say that a missing value is in the way?
2. **The search for steps gives up sooner than README.md suggested.** It says so each time, and steps exist in all of these:
   - 17 rules like `hide if a1 == off and b1 == off`, on separate options that are all off. 16 work. README.md said "a few dozen".
   - Five separate pairs of 0..100 in `gray if a1 >= b1 or a2 >= b2 or …`, each at 80 and 75. Four work.
   - Six numbers of 0..100 that have to rise, as in a fan curve, saved as 90, 80, … 40. Five work.
   - One range with 4,200 rules like `hide if n == 7`, where one step would do. 4,000 work. NOTES.md says that a wide range compared only with fixed numbers doesn't make it give up, which is true of the width but not of the count.
3. **A model's file that's cut off inside a number loads without a warning.** office-14's, cut after `memory_gb = 1` where it had 16, gives "hidden" for Video Memory, because of `memory_gb < 8`. The only signs are the later values' `?` and the lack of a last line ending. Should that lack be pointed out?
