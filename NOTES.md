# Notes

## Open questions
- **What should `s` say of an entry that may be hidden, and is grayed out for good?** No values would let a tester enable it, but its steps only have to reveal it, and the missing value may do that. So it gets "No steps are sure to work", with that value listed. Once the value is known, it gets "No steps would work".

## Rules that must always hold
1. An option is hidden just when one of its own hiding conditions holds, or one of a menu around it. The explanation names that menu.
2. A missing value is never guessed. It makes a condition unknown unless the other parts settle it, and what's called hidden or shown stays so whatever the missing values turn out to be.
3. The highlighted parts of a condition are enough to decide it.
4. Any single change that's offered as a fix really does reveal the option. If there's such a change, one is offered.
5. A search finds an option whether or not it's hidden.
6. A mistake in a file is reported with its line, and never skipped. No file is ever changed: an export only makes a new one.
7. Two different paths never give their models the same name, and unreadable characters never give them the same name on screen.
8. A number is never read as a different one. It's taken exactly, or refused with its line.
9. A tester can take every step in the order given, and the entry then really is revealed or enabled, whatever the missing values are.
10. It says "No steps would work" only when that's true whatever the missing values are.
11. A trial never changes a file or another model, and undoing it brings back every answer from before it.
12. Loaded with the same description, an exported file gives exactly the values that the model had when it was exported, and what was missing is still missing.
13. It says that a file was written only when all of it was.
14. An export never replaces a file, even an earlier export.
15. No text that's typed into a question or the search runs as a command, unless that was left by Enter or Esc. An Alt key is never Esc or a command.

## Other rules
- Graying is inherited from menus, as hiding is. So a fix may reveal an option that stays grayed out, and it then says so.
- Two unknown parts don't settle each other: `tpm == on or tpm != on` is unknown while `tpm` is missing.
- A setting's range doesn't settle a comparison whose value is missing: with `n` in 0..9 and missing, `n > 100` is unknown.
- An entry that a missing value might hide stays in its menu, marked "may be hidden". That and "may be grayed" count as visibilities of their own when models are compared.
- Supplying a missing value counts as a single change. A change that leaves the entry "may be hidden" isn't a fix.
- A fix may change a setting that the tester can't reach, and then says that it's hidden, grayed out or in no menu.
- Every choice that works is offered. For a number, only the working value nearest the saved one is offered, the lower on a tie, or the lowest if the value is missing.
- A step sets an option that's shown at that moment, and never makes a value missing. The steps are as few as can be, and the same each time.
- A number in a step goes to the nearest value from which the rest of the list can still be made to work, so earlier steps move least. It's the lower on a tie, or the lowest if the value is missing.
- A search for steps gives up within two seconds, after a fixed amount of work and not by the clock. Options with no bearing on the entry don't make it give up, and nor does the width of a range that's compared only with fixed numbers. Thousands of fixed numbers that are compared with one range can.
- Trials add up, belong to one model and last until the program ends. Every page answers as if that model's file held the tried values.
- A model is marked as tried just while its values differ from its file. Trials that cancel out leave no mark, but `u` still undoes each of them.
- If the models' names don't fit at the top, the other tried models are counted on a line below the present one, and named as far as there's room.
- `v` opens an option's setting, so that any setting can be tried, even one that no condition reads.
- On the page of steps, `c`, `m` and `v` are about the entry that the steps are for, and Enter is about the selected row.
- A tried value that isn't allowed is refused, and the question stays open for another. One that changes nothing closes it, and is no trial.
- While a question is open, letters are just typed, and Tab doesn't switch model. Enter with nothing typed leaves it as it is. A refused answer is cleared, ready for another.
- An Alt key doesn't clear a line that stays until the next key. A terminal sends Alt-Esc as two presses of Esc, and it counts as those.
- Spaces around a tried value are ignored, so spaces alone count as nothing. In a file's name they're kept, and `~` is only a character.
- An export leaves the page, row, models, marks and trials as they were. The line that says where it went stays until the next key, which works as usual.
- `w` lists settings in the order that the description declares them.
- `c` and `d` show as many neighboring models as fit, including the present one.
- In an explanation, the conditions responsible come first, with their deciding parts in reverse video. The deciding parts of the other conditions are underlined.
- A search needs every word, in any case. Any kind of space separates words, and an accent has to match but may be encoded either way. Matches in an entry's title or name come first, then those that need its help text or its menus' titles, and then facts and variables.
- A hidden or grayed-out menu can be entered here, and says that it is. Going to a hidden entry's place in the menus turns on the listing of hidden entries.
- A row that's too long for the screen is cut, except the selected one, which wraps. One that's then taller than its list is still cut.
- One mistake is reported. A bad line comes before a bad condition above it, since that line may declare what the condition names.
- Saved settings are refused if they name a setting that isn't described, give one twice, or give a value that it doesn't allow.
- A value that's cut down to one that its setting doesn't allow is refused like any other. A path that's given twice counts once in the warning about cut files.
- If one end of a range is out of range and the other isn't a number, the message is about the one that's out of range. Hexadecimal takes no sign, so `-0x1` isn't a number.
- A byte that isn't UTF-8 is refused, even in a comment. Lines end with LF or CR LF. A CR in the middle of a line is refused, even in a comment.
- A model whose name would be another's path, as with `a.txt.bak` beside `a.txt`, is named by its whole path, unless it's shortened as one of several files with the same name.
- Each set of files with the same name is shortened by itself, so `x/v1/s.txt`, `x/v2/s.txt`, `y/v1/t.txt` and `y/v2/t.txt` all lose their first folder.
- A leading `/` is dropped if the paths share it, but doesn't count as a folder that's left, so no model's name is empty.
- If either of two models' names has an unreadable character, they clash when their words look the same in any place on the screen, however wide the gaps. So a tab or a line break can clash with a space.
- Parentheses and `not` nest at most 500 deep.
- The exit code is 1 for a bad file or no terminal, 2 for a bad command line or names that clash, and 130 after Ctrl-C.
