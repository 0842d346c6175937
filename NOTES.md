# Notes

## Open questions
- **Is an option inside a grayed-out menu grayed out too?** SPEC.md only says that hiding is inherited. We take it that graying is too, since that menu can't be entered. A fix may therefore reveal an option that stays grayed out, and it then says so.
- **May a fix change a setting that the tester can't reach?** We offer it, since the engineer can edit saved settings, and say that the setting is hidden, grayed out or in no menu. A hardware fact is never offered.
- **Do two unknown parts settle each other?** `tpm == on or tpm != on` holds whatever `tpm` is. We call it unknown while `tpm` is missing, since neither part is settled.

## Rules that must always hold
1. An option is hidden just when one of its own hiding conditions holds, or one of a menu around it. The explanation names that menu.
2. A missing value is never guessed. It makes a condition unknown unless the other parts settle it, and what's called hidden or shown stays so whatever the missing values turn out to be.
3. The highlighted parts of a condition are enough to decide it.
4. Any single change that's offered as a fix really does reveal the option. If there's such a change, one is offered.
5. A search finds an option whether or not it's hidden.
6. A mistake in a file is reported with its line, and never skipped. No file is ever changed.
