# Notes

## Open questions for the owner
None.

## Rules that must always hold
1. Nothing is planned for use before it has rested, while it's frozen, or after it expires.
2. No tub outlasts its inherited date, however it's remixed, frozen or thawed.
3. The same grams in a tub are never promised to two preparations.
4. Every portion that's expected is either planned in full or reported as short.
5. The list can be worked from top to bottom: whole batches, each after what goes into it.
6. A night's entry is recorded whole or not at all, and never twice by accident.
7. Apart from its nights in the freezer, no tub is used for longer than its recipe keeps.
8. The same history gives the same dates, whichever way it's entered.
9. No work or service is ever planned for a closed day.
10. The usual trade never costs a booked portion.
11. The bench never gives a tub a later use-by date than the fridge would.
12. A kitchen that never uses the bench gets the same answers as if there were no bench.
13. A booked portion that the rules of thumb plan only becomes short to serve one that comes before it.

## Other rules
- Time is in whole days. Work happens in the morning and service in the evening, so something with no rest can be served the day it's made.
- The program never reads the clock. "Tomorrow" is the first open day after the last night that was entered.
- Nights go in order. A day can be skipped only if no dessert is expected on it, booked or not.
- A closed night's entry may have any line, since it records what happened.
- Every tub has its own life, from its recipe. It may also have an inherited date: the earliest of any `use by` on its line and, if its recipe inherits, the dates on the labels of the tubs that went in.
- A label shows the earlier of the two, or while it's frozen, the earlier of its freezer date and its inherited date.
- A remix takes the earlier own last day and the earlier inherited date. A part that's frozen apart takes both along.
- A tub's clock stops only in the freezer. When it's taken out, its own last day moves later by the nights that it spent there, but never past its freezer date or an inherited date. It's ready once it has thawed and then had the rest that it still needed.
- A tub that would expire before that can still be entered as frozen. It goes under DISCARD at once, and no plan thaws it.
- The bench skips only the thawing. A tub that was frozen before it had rested still waits out its rest.
- The bench takes any frozen tub, as `thawed` does, even one that has expired. That one stays under DISCARD.
- What's left of a tub from the bench is in that entry's LABEL TONIGHT, even if none of its dates changed.
- A tub can be frozen once, and not if it has expired or would before it has rested. Anything remixed with a thawed tub counts as thawed.
- `found` dates a tub just as `made` and `froze` would, and refuses one that `froze` would have refused.
- `new praline` is the latest tub of it that was made that day and isn't in the freezer, whatever has been remixed into it.
- Things are made as late as they can be, and earlier only if that day is closed, an ingredient runs out or can't be had on it, or that saves a shortage. Then some of the batches may be made on one day and some on another.
- A frozen tub is thawed whole, and only when that saves a batch or a shortage on the day that it's needed. Portions that a closure leaves no other way to make have first call on it. The oldest that will do is thawed, unless another choice saves a shortage.
- When stock is scarce, all booked portions come before the rest. Within each group, earlier days come first, and then the order of desserts in recipes.txt. Nothing is made for a portion that's short.
- The exact search only changes a list in which something is short, and only to serve more of it. If it changes a shortage's figure, the list blames what's lacking for one more portion.
- A dessert's booked portions are its share of the booked covers, and its preorders.
- The list shows seven days. A later day is planned once its work could begin within them, allowing for closures. A booking that can only be met from the tubs on record is planned, or listed as short, however far off it is. One that a closure rules out is listed as short only once its work would have fallen in the week.
- An entry that books a day's covers twice, or one dessert twice for a day, is refused at the later line, even with the same figure or 0. So is one with two `expect` lines for a date.
- A `booked` line replaces the figure from an earlier entry, also with `--more`, and 0 cancels it. Each dessert's share of the covers is rounded up.
- An `expect` can be replaced but not removed, except by `undo`. It stands even if recipes.txt changes.
- A date that's open only because it was already booked may take more bookings and other days' work. It closes as soon as its last booking is canceled.
- `tubs` reads only the `usual` lines of recipes.txt, so it works while the rest has a mistake or the file is missing.
- `week` prints its figures without commas, as they're typed.
- A preorder for a dessert that has left recipes.txt is listed as short until it's canceled.
- Of tubs with the same date, the one with the lower number is used first. For a part of a batch, each ingredient is rounded up to a tenth of a gram.
- An entry that uses more than the usable tubs hold is refused, until a `made`, `found` or `weighed` line accounts for it.
- If an ingredient's oldest tub would make something expire before it has rested, the entry has to say which of that ingredient's tubs went in.
- An expired tub stays under DISCARD until it's entered as tossed. An empty tub is forgotten, and its number isn't used again.
- Changing a recipe doesn't redate the tubs that are already made.
- If a tub's inherited date isn't known, the date on its label stands for it. That goes for one that was made before its recipe inherited, and for an inheriting one in a kitchen.json from when tubs had one date. A tub that's already frozen in such a file may not age while it thaws.
- If a tub was frozen before there was a bench, the rest that it still needs there is worked out from its dates and its recipe, so long as two of `keeps`, `freezes` and `thaws` fit them. Otherwise it gets its whole rest again, but is ready no later than from the fridge.
- A tub of something that has moved to the pantry is no longer drawn on, but passes on its date if it's named after `from`.
- The last seven entries can be undone.
- `keeps` and `freezes` have to be given in days. `rests` and `thaws` can be in days or nights.
- Names ignore case and spacing, print in lower case, and can't hold a comma.
- Weights are kept to a tenth of a gram. So that sums stay in range, a weight is at most 1,000 tonnes, a count a million and a time 10,000 days, and years run from 2000 to 2999.
