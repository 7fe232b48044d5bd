# Notes

## Rules that must always hold
1. Nothing is planned for use before it has rested, while it's frozen, or after it expires.
2. No tub outlasts its inherited date, however it's remixed, frozen or thawed.
3. The same grams in a tub are never promised to two preparations.
4. Every portion that's expected is either planned in full or reported as short.
5. The list can be worked from top to bottom: whole batches, each after what goes into it.
6. A night's entry is recorded whole or not at all, and never twice by accident.
7. Apart from its nights in the freezer, no tub is used for longer than its recipe keeps.
8. The same history gives the same dates, whichever way it's entered.
9. No work or service is ever planned for a closed day.
10. On any one list, booked portions come before the usual trade. Within each group, earlier days come first, and then the order of desserts in recipes.txt. A booked portion that the rules of thumb plan only becomes short to serve a booking that comes before it. The order goes only as far as the search does, so a limit in README.md can leave a portion short while a later one is served, as when the shortcuts for long rests give one day's usual trade to the next. And since each list is planned afresh, the usual trade can cost a booked portion over several days.
11. The bench skips only the thawing. It gives a tub the use-by date that the fridge would, and a tub that was frozen before it had rested still waits out its rest. It takes any frozen tub, as `thawed` does, but one that has expired stays under DISCARD. What's left of the tub is in that entry's LABEL TONIGHT, even if none of its dates changed.

## Other rules
Days and bookings:
- Time is in whole days. Work happens in the morning and service in the evening, so something with no rest can be served the day it's made.
- The program never reads the clock. "Tomorrow" is the first open day after the last night that was entered.
- A day can be skipped only if no dessert is expected on it, booked or not. A closed night's entry may have any line, since it records what happened.
- A dessert's booked portions are its share of the booked covers, rounded up, and its preorders.
- A repeated `booked` or `expect` line in one entry is refused at the later line, even with the same figure or 0. An entry made with `--more` counts as a later one, and so replaces the figure. A booking of 0 cancels it.
- An `expect` can be replaced but not removed, except by `undo`. It stands even if recipes.txt changes.
- A date that's open only because it was already booked may take more bookings and other days' work. It closes as soon as its last booking is canceled.
- A preorder for a dessert that has left recipes.txt is listed as short until it's canceled.

A tub's dates:
- A tub's inherited date is the earliest of any `use by` on its line and, if its recipe inherits, the dates on the labels of the tubs that went in. Its label shows the earlier of that and its own last day, or while it's frozen, its freezer date.
- A remix takes the earlier own last day and the earlier inherited date. A part that's frozen apart takes both along.
- A tub's clock stops only in the freezer. When it's taken out, its own last day moves later by the nights that it spent there, but never past its freezer date.
- A tub can be frozen once, and not if it has expired or would before it has rested. Anything remixed with a thawed tub counts as thawed. `found` refuses a frozen tub that `froze` would have refused.
- A tub that would expire as it thaws can still be entered as frozen. It goes under DISCARD at once, and no plan thaws it.
- Changing a recipe doesn't redate the tubs that are already made.
- If a tub's inherited date isn't known, the date on its label stands for it. That goes for one that was made before its recipe inherited, and for an inheriting one in a kitchen.json from when tubs had one date.
- If an older kitchen.json doesn't say how much rest a frozen tub still needs, that's worked out from its dates and its recipe, so long as two of `keeps`, `freezes` and `thaws` fit them. Otherwise the bench gives it its whole rest again, but it's ready no later than from the fridge.

A night's entry:
- `new praline` is the latest tub of it that was made that day and isn't in the freezer, whatever has been remixed into it.
- Of tubs with the same date, the one with the lower number is used first. For a part of a batch, each ingredient is rounded up to a tenth of a gram.
- An entry that uses more than the usable tubs hold is refused, until a `made`, `found` or `weighed` line accounts for it.
- An expired tub stays under DISCARD until it's entered as tossed. An empty tub is forgotten, and its number isn't used again.
- A tub of something that has moved to the pantry is no longer drawn on, but passes on its date if it's named after `from`.
- The last seven entries can be undone.

The list:
- A day beyond the list's seven is planned once its work could begin within them, allowing for closures. A booking that can only be met from the tubs on record is planned, or listed as short, however far off it is. One that a closure rules out is listed as short only once its work would have fallen in the week.
- Things are made as late as they can be, and earlier only if that day is closed, an ingredient runs out or can't be had on it, or that saves a shortage. Then some of the batches may be made on one day and some on another. Nothing is made for a portion that's short.
- A frozen tub is thawed whole, and only when that saves a batch or a shortage on the day that it's needed. Portions that a closure leaves no other way to make have first call on it. The oldest that will do is thawed, unless another choice saves a shortage.
- The exact search only changes a list in which something is short, and only to serve more of it. If it changes a shortage's figure, the list blames what's lacking for one more portion.

Reading and printing:
- `tubs` reads only the `usual` lines of recipes.txt, so it works while the rest has a mistake or the file is missing.
- `week` prints its figures without commas, as they're typed.
- `keeps` and `freezes` have to be given in days. `rests` and `thaws` can be in days or nights.
- Names ignore case and spacing, print in lower case, and can't hold a comma.
- Weights are kept to a tenth of a gram. So that sums stay in range, a weight is at most 1,000 tonnes, a count a million and a time 10,000 days, and years run from 2000 to 2999.
