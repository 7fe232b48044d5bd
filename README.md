# pastry

Carries a pastry station's creams, doughs and sauces from day to day. Each night you enter what was made, served and thrown out, and any new reservations. It remembers every dated tub, and prints tomorrow's list: what's short, what to discard, thaw and use first, and what to make, in order and in whole batches.

## Try it

    stet build -o tmp/pastry
    cp -r example tmp/station && cd tmp/station
    ../pastry night friday.txt     # enter Friday, and get Saturday's list
    ../pastry plan                 # print the list again
    ../pastry sheet > saturday.txt # draft Saturday's entry, to correct by hand
    ../pastry night saturday.txt
    ../pastry tubs                 # list every tub
    ../pastry week                 # list what's expected and booked
    ../pastry undo                 # take back the latest entry

[example/saturday.list](example/saturday.list) is that first list. A kitchen is a folder with your `recipes.txt`, beside which the program keeps `kitchen.json`. Run it there, or pass `-k FOLDER`. `night --more` adds to a night that's been entered, as for a late booking. `plan DATE` and `sheet DATE` start on a later open day, if no dessert is expected before it.

It exits with 1 for a mistake in what it read, 2 for a wrong option or a file that it can't reach, and 3 if its output was lost.

## recipes.txt

See [example/recipes.txt](example/recipes.txt). Weights are in `g` or `kg`, and a line that begins with `#` is a comment.

| Line | Meaning |
|-|-|
| `pantry milk, sugar` | Ingredients that are always at hand, and aren't tracked |
| `recipe lemon curd` | Begins a component, which needs `batch` and `keeps` |
| `batch 600 g` | The smallest workable amount. The list asks for multiples of it |
| `160 g eggs` | What goes into one batch or one portion, from the pantry or another recipe |
| `keeps 5 days` | Its life in days, counting the day that it's made |
| `rests overnight`, `rests 2 nights` | How long until it can be used |
| `freezes 30 days`, `thaws overnight` | Give both if it can be frozen |
| `inherits dates` | It expires no later than any tub that went into it |
| `dessert lemon tart` | Begins a plate |
| `sells 25%` | The share of guests who order it. Without this, only preorders are planned |
| `usual tuesday 40 covers`, `usual monday closed` | A weekday's usual trade. Without a line, it's open with 0 covers |

## A night's entry

See [example/friday.txt](example/friday.txt). It begins with `night 2027-01-08`, and then has the day's lines in the order that they happened. A tub is `#3`, or `new sweet dough` for the one made that day. A line that begins with `#` is a comment, unless a digit comes next.

| Line | Meaning |
|-|-|
| `made 2 batches praline`, `made 500 g praline` | Fills a tub, from the tubs with the earliest dates |
| `served 12 lemon tart` | Takes from the tubs with the earliest dates |
| `…, from #3, from #5` | After either of those: these tubs were used instead |
| `…, use by 2027-01-10` | After `made` or `found`: it inherits this date, as from a carton of cream |
| `tossed #3`, `tossed 200 g of #3` | Thrown out |
| `froze #3`, `froze 200 g of #3`, `thawed #3` | Went into the freezer, or was taken out that day |
| `thawed #3, on the bench` | Thawed at once, so the lines after it can use it, unless it was frozen before it had rested and still has that to do. Its use-by date is the one that `thawed` gives. The list never asks for this, and reckons on the fridge even for DISCARD |
| `remixed #6 into #10` | The same thing, mixed together under the earlier date |
| `weighed 450 g in #3` | Corrects a tub's weight |
| `found 1 kg puff pastry, made 2026-12-20, frozen 2026-12-22` | Adds a tub that wasn't on record. `frozen` is optional |
| `booked 2027-01-09 36 covers` | The guests who have booked for that day |
| `booked 2027-01-09 12 millefeuille` | A preorder, on top of what the covers will order |
| `expect 2027-02-15 30 covers`, `expect 2027-01-26 closed` | Replaces that date's usual line |

Give one total for a day's covers, and one for each dessert. An entry that books either twice, or has two `expect` lines for a date, is refused. A later entry replaces the figure.

## A usual week

Add this to the example's recipes.txt:

    usual monday closed
    usual tuesday 20 covers
    usual wednesday 20 covers
    usual thursday 30 covers
    usual friday 50 covers
    usual saturday 60 covers
    usual sunday 40 covers

After Friday's entry, `pastry week` then prints the next seven days. Any later date that has a booking or an `expect` would follow.

    WEEK from Sat 9 Jan 2027
      Sat 9 Jan   60 covers (36 booked)
      Sun 10 Jan  40 covers (20 booked)
      Mon 11 Jan  closed
      Tue 12 Jan  20 covers (0 booked)
      Wed 13 Jan  20 covers (0 booked), plus 12 millefeuille
      Thu 14 Jan  30 covers (0 booked)
      Fri 15 Jan  50 covers (0 booked)

An open day is planned for the larger of its usual and its booked covers, with preorders on top. When stock is scarce, all booked portions come first, even those on later days. A shortage such as `only 6 of 12 (8 booked)` counts both kinds.

Nothing is made, taken out of the freezer or served on a closed day, though tubs go on resting, thawing and aging. Its work moves to the latest earlier open day that will do, and if nothing would last, the portions are short. "Tomorrow" is the next open day, and USE FIRST has whatever would expire before the one after it. A closed night needs no entry.

A closed day can't be booked, and a booked day can't be closed by `expect` until its bookings are set to 0. If you close a weekday in recipes.txt, any date that's already booked stays open, with no usual covers.

## What's proved, and what's only tested

Proved of the plan behind each list, for any recipes, tubs, bookings and usual week:
- It starts from the tubs on record. Their ready and use-by dates change only if it thaws them, always in the fridge, and any other tub is one that it makes, in whole batches.
- No step takes from a tub that is frozen, or on a day before its ready date or after its use-by date.
- Each step takes from tubs exactly what its recipe or its plates call for.
- What the steps take from a tub, plus what's left, is exactly what it held. So no gram is promised twice.
- No step falls on a closed day. Working out which days are closed is only tested.
- Every portion that's expected in the list's seven days, booked or not, is either planned or reported as short. For later days, that's only tested. A shortage may be needless: see "Where the plan falls short".

Proved of a tub's dates, both in a plan and in a night's entry:
- A tub that's made is ready only after its recipe's rest, and lasts no longer than the recipe keeps. If the recipe inherits dates, the tub expires no later than any tub that was drawn on or named after `from`.
- A tub that has been frozen is ready only after it has thawed and had the rest that it still needed.
- A tub gains no life but its nights in the freezer, so it ages as it thaws. It never outlasts its freezer date.
- A frozen tub counts as lost just when it would expire before it's ready, if thawed in the fridge.
- No line of an entry makes an inherited date later. That date goes with any grams that are frozen apart or remixed, and a remix has the earlier own last day and the earlier inherited date.
- A tub's use-by date is the earlier of its own last day and any inherited date. While it's frozen, its freezer date stands in for the first. Only the freezer makes its own last day later.

Proved of a night's entry, once its words have been read:
- Making or serving takes exactly what's called for out of the tubs, and only from those that are good that day. Freezing and remixing neither gain nor lose a gram.
- It never assumes that a tub went into an inheriting recipe if the mix would then expire before it has rested. You have to name a tub of that ingredient.
- The bench gives any frozen tub just the use-by date that the fridge would. It skips the nights of thawing, but not any resting that the tub still needs.
- An entry is never for an earlier night than the last one, and is for the same night only with `--more`. Nothing stops `--more` from recording the same lines twice.

What the proofs leave out:
- The text that's read, printed and saved. So it's only tested that a line acts on the right tub, amount, day and recipe, that its `use by` date is applied, and that only `on the bench` skips the thawing.
- Tubs that an older version of the program froze. One may not age as it thaws. On the bench, the resting that it still needs is worked out from its recipe, and can come out too short if that has changed since.
- That a remix notices a recipe that has been changed to inherit.
- That a fair entry is accepted, that no work is planned for a day that's past, and that planning always finishes without a panic.

Only tested, on examples and on hundreds of random kitchens. These are checked against a ledger that's kept apart from the program ([src/ledger.tests](src/ledger.tests)), which a model cook works from:
- Recipes are read as written. Each kind of line is accepted or refused when it should be, and leaves every tub with the right weight and dates, even after the recipes change.
- A tub that's `found` frozen has just the dates of one that's `made` and then frozen.
- Every figure that an entry books is recorded, or the entry is refused at the first line that repeats another.
- Each day is open or closed, and has the covers, that its `usual`, `expect` and `booked` lines say.
- No booked portion is short that the same list would have planned without the usual trade. Over several days, the usual trade can still cost one.
- The steps come in a workable order, no batch or thaw goes unused, and no portion is short if there's time to make it from scratch on the open days.
- In kitchens of up to five recipes and eight days of bookings, no booked portion is short if a cook who works at random could serve it and all that come before it ([src/witness.tests](src/witness.tests)). Nor is one that the rules of thumb would fit in, one order at a time.
- For one order of a dessert whose shells are baked from up to four tubs of dough, every tub that could reach the plate is counted. That's tested only with tubs that divide into whole batches.
- A later day enters the plan just when a mix or a thaw for it could fall within the week. Only a booking that can't be made from scratch comes in sooner.
- The printed list has the right tub numbers, weights and dates in every section, and DISCARD has just the tubs that can't be used any more. LABEL TONIGHT and `tubs` agree with the ledger too, after saving and loading.
- The sheet records just what the list said to do. A chef who follows it can enter each night.

Only tested on examples: the wording of refusals, the component that's blamed for a shortage, how columns line up, skipping a night, `week`, that work moves no earlier than a closure calls for, keeping a frozen tub for a booking after a closure, how long a list takes, the shortcuts for months of orders, opening an older kitchen.json, undo, and saving a night whole or not at all despite crashes and other runs.

Checked on each run: kitchen.json is well formed and has no impossible date or tub number, and each label follows from its tub's dates. Any other plausible wrong value in it isn't noticed. And the exact search takes a booked portion away only if a booking that comes before it gains one.

## Where the plan falls short

The schedule comes from rules of thumb. If they leave portions short, an exact search plans each shortage again with the orders that compete for its tubs, and weighs every day to thaw each tub and every number of batches on each day. A shortage can still be needless where these limits stop it:
- The exact search has a fixed amount of work for each list, about a third of a second, and booked portions have first call on it. It starts with the eight closest rivals, and takes in more while it can afford to. So it can miss a plan that moves dozens of orders, or that shares out a dozen frozen tubs almost to the gram. With a hundred shortages or more, it may not get to the last ones.
- A recipe is mixed at most once a day, so that "today's batch" is one tub. If it inherits dates, that mix has to last for all its uses.
- The plan never freezes or remixes a tub, or thaws one on the bench.
- Tubs aren't kept for a booking whose work is beyond the week, if the rules of thumb can't make even one portion of it.
- With over 300 orders to plan, as when something rests for months, an order isn't weighed against work from more than two weeks before it. If something that rests for over two weeks runs out, and trying every later order would take seconds, most are judged by what the others leave over. Then the usual trade may go short on the day before a booking, though that booking's batch could have been made a day early, and its leftovers go to the next day's usual trade.

Also:
- Each list is planned afresh, so a booking that was planned in full can meet one of those limits on a later day.
- It doesn't always find the least waste. Rarely, it mixes something a day early, so that a booking beyond the week adds a batch to a day that an earlier list showed.
- With 150 recipes and a year of reservations, a list takes about a second or less, or about five if a weekly closure leaves most desserts short. If something that rests for six months will run out before more is ready, it takes about one, or several with bookings on every day or a much longer menu.
