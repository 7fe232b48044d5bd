# Notes

## Open questions for the owner
Where SPEC.md can be read two ways, the program takes the one that gives the earlier date.
- Does "keeps two days" count the day of making? Here it does: made on Monday, it's good through Tuesday's service.
- May freezing extend an inheriting recipe's own shelf life, up to its ingredients' dates? Here it can't: such a tub's date never moves later at all.

## Rules that must always hold
1. Nothing is planned for use before it has rested, while it's frozen, or after it expires.
2. A tub that inherits its ingredients' dates never outlasts them, however it's remixed, frozen or thawed.
3. The same grams in a tub are never promised to two preparations.
4. Every portion that's booked is either planned in full or reported as short.
5. The list can be worked from top to bottom: whole batches, each after what goes into it.
6. A night's entry is recorded whole or not at all, and never twice by accident.
