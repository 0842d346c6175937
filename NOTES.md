# Notes

## Open questions
- **Is an option inside a grayed-out menu grayed out too?** SPEC.md only says that hiding is inherited. We take it that graying is too, since that menu can't be entered. A fix may therefore reveal an option that stays grayed out, and it then says so.
- **May a fix change a setting that the tester can't reach?** We offer it, since the engineer can edit saved settings, and say that the setting is hidden, grayed out or in no menu. A hardware fact is never offered.
- **Do two unknown parts settle each other?** `tpm == on or tpm != on` holds whatever `tpm` is. We call it unknown while `tpm` is missing, since neither part is settled.
- **Should a setting's range settle a comparison?** With `n` in 0..9 and missing, we call `n > 100` unknown. This and the last question can cost a fix: for `hide if a == on or n > 100`, the page says that no single change is sure to reveal the entry, though `a = off` would.
- **Should the first mistake in a description be the one that's reported?** Conditions are read last, so a bad line is reported before a bad condition above it. The alternative is to list every mistake.
- **Should models that are named by their paths drop the folders that they share?** We keep the whole path. At 80 columns, a name of more than 24 characters leaves room for one model at a time in a comparison.

## Rules that must always hold
1. An option is hidden just when one of its own hiding conditions holds, or one of a menu around it. The explanation names that menu.
2. A missing value is never guessed. It makes a condition unknown unless the other parts settle it, and what's called hidden or shown stays so whatever the missing values turn out to be.
3. The highlighted parts of a condition are enough to decide it.
4. Any single change that's offered as a fix really does reveal the option. If there's such a change, one is offered.
5. A search finds an option whether or not it's hidden.
6. A mistake in a file is reported with its line, and never skipped. No file is ever changed.

## Other rules
- An entry that a missing value might hide stays in its menu, marked "may be hidden". That and "may be grayed" count as visibilities of their own when models are compared.
- Supplying a missing value counts as a single change. A change that leaves the entry "may be hidden" isn't a fix.
- Every choice that works is offered. For a number, only the working value nearest the saved one is offered, the lower on a tie, or the lowest if the value is missing.
- In an explanation, the conditions responsible come first, with their deciding parts in reverse video. The deciding parts of the other conditions are underlined.
- A search needs every word, in any case. Any kind of space separates words, and an accent has to match but may be encoded either way. Matches in an entry's title or name come first, then those that need its help text or its menus' titles, and then facts and variables.
- A hidden or grayed-out menu can be entered here, and says that it is. Going to a hidden entry's place in the menus turns on the listing of hidden entries.
- A row that's too long for the screen is cut, except the selected one, which wraps. One that's then taller than its list is still cut.
- Saved settings are refused if they name a setting that isn't described, give one twice, or give a value that it doesn't allow.
- A byte that isn't UTF-8 is refused, even in a comment. Lines end with LF or CR LF. A CR in the middle of a line is refused, even in a comment.
- Models whose files have the same name are named by their paths. So is one whose name would be another's path, as with `a.txt.bak` beside `a.txt`.
- Parentheses and `not` nest at most 500 deep.
- The exit code is 1 for a bad file or no terminal, 2 for a bad command line, and 130 after Ctrl-C.
