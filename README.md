# pastry

Carries a pastry station's creams, doughs and sauces from day to day. Each night you enter what was made, served and thrown out, and any new reservations. It remembers every dated tub, and prints tomorrow's list: what's short, what to discard, thaw and use first, and what to make, in order and in whole batches.

## Try it

    stet build -o tmp/pastry
    cp -r example tmp/station && cd tmp/station
    ../pastry night friday.txt     # enter Friday, and get Saturday's list
    ../pastry plan                 # print the list again
    ../pastry sheet > saturday.txt # draft Saturday's entry, to correct by hand
    ../pastry night saturday.txt
    ../pastry tubs                 # list every tub
    ../pastry undo                 # take back the latest entry

[example/saturday.list](example/saturday.list) is that first list. A kitchen is a folder with your `recipes.txt`, beside which the program keeps `kitchen.json`. Run it there, or pass `-k FOLDER`. `night --more` adds to a night that's been entered, as for a late booking. After a closure, `plan DATE` and `sheet DATE` start on the day that you're back.

It exits with 1 for a mistake in what it read, 2 for a wrong option or a file that it can't reach, and 3 if its output was lost.

## recipes.txt

See [example/recipes.txt](example/recipes.txt). Weights are in `g` or `kg`, and a line that begins with `#` is a comment.

| Line | Meaning |
|-|-|
| `pantry milk, sugar` | Ingredients that are always at hand, and aren't tracked |
| `recipe lemon curd` | Begins a component, which needs `batch` and `keeps` |
| `batch 600 g` | The smallest workable amount. The list asks for multiples of it |
| `160 g eggs` | What goes into one batch or one portion, from the pantry or another recipe |
| `keeps 5 days` | Its life in days, counting the day that it's made |
| `rests overnight`, `rests 2 nights` | How long until it can be used |
| `freezes 30 days`, `thaws overnight` | Give both if it can be frozen |
| `inherits dates` | It expires no later than any tub that went into it |
| `dessert lemon tart` | Begins a plate |
| `sells 25%` | The share of guests who order it. Without this, only preorders are planned |

## A night's entry

See [example/friday.txt](example/friday.txt). It begins with `night 2027-01-08`, and then has the day's lines in the order that they happened. A tub is `#3`, or `new sweet dough` for the one made that day. A line that begins with `#` is a comment, unless a digit comes next.

| Line | Meaning |
|-|-|
| `made 2 batches praline`, `made 500 g praline` | Fills a tub, from the tubs with the earliest dates |
| `served 12 lemon tart` | Takes from the tubs with the earliest dates |
| `…, from #3, from #5` | After either of those: these tubs were used instead |
| `…, use by 2027-01-10` | After `made` or `found`: it inherits this date, as from a carton of cream |
| `tossed #3`, `tossed 200 g of #3` | Thrown out |
| `froze #3`, `froze 200 g of #3`, `thawed #3` | Went into the freezer, or was taken out that day |
| `remixed #6 into #10` | The same thing, mixed together under the earlier date |
| `weighed 450 g in #3` | Corrects a tub's weight |
| `found 1 kg puff pastry, made 2026-12-20, frozen 2026-12-22` | Adds a tub that wasn't on record. `frozen` is optional |
| `booked 2027-01-09 36 covers` | The guests expected that day |
| `booked 2027-01-09 12 millefeuille` | A preorder, on top of what the covers will order |

Give one total for a day's covers, and one for each dessert. An entry that books either twice is refused. A later entry replaces the figure.

## What's proved, and what's only tested

Proved of the plan behind each list, for any recipes, tubs and bookings:
- It starts from the tubs on record. Their ready and use-by dates change only if it thaws them, and any other tub is one that it makes, in whole batches.
- No step takes from a tub that is frozen, or on a day before its ready date or after its use-by date.
- Each step takes from tubs exactly what its recipe or its plates call for.
- What the steps take from a tub, plus what's left, is exactly what it held. So no gram is promised twice.
- Every portion that's booked for a day that the list shows is either planned or reported as short. That doesn't mean that a shortage couldn't have been avoided: see the last paragraph.

Proved of a tub's dates, both in a plan and in a night's entry:
- A tub that's made is ready only after its recipe's rest, and lasts no longer than the recipe keeps. If the recipe inherits dates, the tub expires no later than any tub that was drawn on or named after `from`.
- A tub that has been frozen is ready only after it has thawed and had the rest that it still needed. It gains no life but its nights in the freezer, so it ages as it thaws, and it never outlasts its freezer date. While it's frozen, it counts as lost just when it would expire before it's ready.
- No line of an entry makes an inherited date later. That date goes with any grams that are frozen apart or remixed, and a remix has the earlier own last day and the earlier inherited date.
- A tub's use-by date is the earlier of its own last day and any inherited date. While it's frozen, its freezer date stands in for the first. Only the freezer makes its own last day later.

Proved of a night's entry, once its words have been read:
- Making or serving takes exactly what's called for out of the tubs, and only from those that are good that day. Freezing and remixing neither gain nor lose a gram.
- It never assumes that a tub went into an inheriting recipe if the mix would then expire before it has rested. You have to name a tub of that ingredient.
- An entry is for a later night than the last, or with `--more` for the same one.

The proofs stop short of the text that's read, printed and saved. So it's only tested that a line acts on the right tub, amount, day and recipe, that its `use by` date is applied, and that a remix notices a recipe that has been changed to inherit. Nor do they show that a fair entry is accepted, that no work is planned for a day that's past, or that planning always finishes without a panic.

Only tested, on examples and on hundreds of random kitchens. These are checked against a ledger that's kept apart from the program ([src/ledger.tests](src/ledger.tests)), which a model cook works from:
- Recipes are read as written. Each kind of line is accepted or refused when it should be, and leaves every tub with the right weight and dates, even after the recipes change.
- A tub that's `found` frozen has just the dates of one that's `made` and then frozen.
- Every figure that an entry books is recorded, or the entry is refused at the first line that repeats another.
- The steps come in a workable order, no batch or thaw goes unused, and no portion is short if there's time to make it from scratch.
- For one order of a dessert whose shells are baked from two tubs of dough, every tub that could reach the plate is counted.
- A later booking enters the plan just when a mix or a thaw for it could fall within the week.
- The printed list has the right tub numbers, weights and dates in every section, and DISCARD has just the tubs that can't be used any more. LABEL TONIGHT and `tubs` agree with the ledger too, after saving and loading.
- The sheet records just what the list said to do. A chef who follows it can enter each night.

Only tested on examples: the wording of refusals, the component that's blamed for a shortage, how columns line up, skipping a booked night, opening an older kitchen.json, undo, and saving a night whole or not at all despite crashes and other runs.

Checked on each run: kitchen.json is well formed and has no impossible date or tub number, and each label follows from its tub's dates. Any other plausible wrong value in it isn't noticed.

The schedule is a search by rules of thumb. It doesn't always find the least waste. When it's too late to start from scratch, it can call a portion short that the tubs could have covered. Each list is planned afresh, so that can happen even to a booking that was planned in full the day before, though it doesn't in the tests' kitchens. With 150 recipes and a year of reservations, a list takes under a second, or several if a dessert is short for months.
