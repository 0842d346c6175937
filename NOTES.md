# Notes

## Rules that must always hold
1. An option is hidden just when one of its own hiding conditions holds, or one of a menu around it. The explanation names that menu.
2. A missing value is never guessed. It makes a condition unknown unless the other parts settle it. What's called hidden or shown stays so whatever the missing values turn out to be, and "No steps would work" stays true.
3. The highlighted parts of a condition are enough to decide it.
4. Any single change that's offered as a fix really does reveal the option. If there's such a change, one is offered.
5. A tester can take every step in the order given, and the entry then really is revealed or enabled, whatever the missing values are.
6. A search finds an option whether or not it's hidden.
7. A mistake in a file is reported with its line, and never skipped. A number is taken exactly or is such a mistake, so it's never read as a different one.
8. No file is ever changed or replaced, even an earlier export. A trial writes nothing, and an export only makes a new file.
9. A trial never changes another model, and undoing it brings back every answer from before it.
10. An export is announced only when all of it was written. Loaded with the same description, it gives exactly the values that the model had then, and what was missing is still missing.
11. Two different paths never give their models the same name, and unreadable characters never give them the same name on screen.
12. No text that's typed into a question or the search runs as a command, unless that was left by Enter or Esc. An Alt key is never Esc or a command.

## Other rules
These are the ones that neither SPEC.md nor README.md gives.

### Missing values
- Two unknown parts don't settle each other: `tpm == on or tpm != on` is unknown while `tpm` is missing.
- An entry that a missing value might hide stays in its menu, marked "may be hidden". That and "may be grayed" count as visibilities of their own when models are compared.
- If no steps are sure to reveal an entry that may be hidden, it gets "No steps are sure to work", even if it's grayed out for good.

### Fixes and steps
- Supplying a missing value counts as a fix or a step. Neither ever makes a value missing.
- A fix may change a setting that the tester can't reach, and then says that it's hidden, grayed out or in no menu. It also says so if the option that it reveals stays grayed out.
- A fix moves a number to the nearest value that works. A step moves it to the nearest from which the rest of the list can still be made to work, so earlier steps move least. Both take the lower on a tie, or the lowest if the value is missing.
- The steps are the same each time, since their search gives up after a fixed amount of work and not by the clock.

### Trials and questions
- Trials that cancel out leave no mark, but `u` still undoes each of them.
- While a question is open, letters are just typed, and Tab doesn't switch model. Enter with nothing typed leaves it as it is.
- A reply that's refused is cleared, and the question stays open for another. A tried value that changes nothing closes it.
- Spaces around a tried value are ignored, so spaces alone count as nothing. In a file's name they're kept, and `~` is only a character.

### Pages and keys
- If the models' names don't fit at the top, the other tried models are counted on a line below the present one, and named as far as there's room.
- A row that's too long for the screen is cut, except the selected one, which wraps. One that's then taller than its list is still cut.
- A hidden or grayed-out menu can be entered here, and says that it is. Going to a hidden entry's place in the menus turns on the listing of hidden entries.
- In an explanation, the conditions responsible come first, with their deciding parts in reverse video. The deciding parts of the other conditions are underlined.
- A search needs every word. Any kind of space separates words, and an accent has to match but may be encoded either way. Matches in an entry's title or name come first, then those that need its help text or its menus' titles, and then facts and variables.
- `c` and `d` show as many neighboring models as fit, including the present one.
- On the page of steps, `c`, `m` and `v` are about the entry that the steps are for, and Enter is about the selected row.
- `w` lists settings in the order that the description declares them.
- The line that says where an export went stays until the next key, which still does its own job. An Alt key clears neither that line nor the warning about cut files.
- A terminal sends Alt-Esc as two presses of Esc, and it counts as those.

### Files
- One mistake is reported. A bad line comes before a bad condition above it, since that line may declare what the condition names.
- Saved settings are refused if they name a setting that isn't described, give one twice, or give a value that it doesn't allow.
- A path that's given twice counts once in the warning about cut files.
- If one end of a range is out of range and the other isn't a number, the message is about the one that's out of range. Hexadecimal takes no sign, so `-0x1` isn't a number.
- Lines end with LF or CR LF. A CR in the middle of a line, or a byte that isn't UTF-8, is refused even in a comment.
- Parentheses and `not` nest at most 500 deep.

### Models' names
- A model whose name would be another's path, as with `a.txt.bak` beside `a.txt`, is named by its whole path, unless it's shortened as one of several files with the same name.
- Each set of files with the same name is shortened by itself, so `x/v1/s.txt`, `x/v2/s.txt`, `y/v1/t.txt` and `y/v2/t.txt` all lose their first folder.
- A leading `/` is dropped if the paths share it, but doesn't count as a folder that's left, so no model's name is empty.
- If either of two models' names has an unreadable character, they clash when their words look the same in any place on the screen, however wide the gaps. So a tab or a line break can clash with a space. A clash is reported before any mistake in a file.

### Exit codes
- The exit code is 1 for a bad file or no terminal, 2 for a bad command line, and 130 after Ctrl-C.
