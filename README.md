# pastry

This program tells a pastry station what to prepare each morning, for desserts whose creams, doughs and sauces take days to make. You write down your recipes once. Each night you enter what was made, served and thrown out, and any new reservations. The program remembers every dated tub, and prints tomorrow's list, which says what is short, what to discard, thaw and use first, and what to make, in order and in whole batches.

## Try it

From the top of this project, build the program, copy the example kitchen and enter its Friday night:

    stet build -o tmp/pastry
    cp -r example tmp/station && cd tmp/station
    ../pastry night friday.txt

It prints the labels to write tonight, and then Saturday's list. Here is part of that list, and [example/saturday.list](example/saturday.list) has all of it.

    MORNING LIST for Sat 9 Jan 2027

    SHORT
      Sat 9 Jan  millefeuille  only 6 of 8  no more puff pastry can be ready in time

    THAW
      #2  puff pastry  1,000 g  ready Sun 10 Jan, use by Mon 11 Jan

    USE FIRST
      #1  puff pastry       480 g  use by today, 60 g to spare
      ...

    MAKE, in this order
      1. sweet dough, 1 batch (800 g): ready Sun 10 Jan, use by Tue 12 Jan
            380 g  flour
      ...

The list ends with what to set aside for service, and with the work for the next six days. On Saturday night, have the program draft your entry from the list. Change the draft to what really happened, add any new bookings, and enter it to get Sunday's list:

    ../pastry sheet > saturday.txt
    ../pastry night saturday.txt

There are four other commands:

    ../pastry plan    # print the list again
    ../pastry tubs    # list every tub
    ../pastry week    # list the guests who are expected and booked
    ../pastry undo    # take back the latest entry

A kitchen is a folder with your `recipes.txt`, beside which the program keeps `kitchen.json`. Run it there, or pass `-k FOLDER`. Nights are entered in order, and `night --more` adds to the last one, as for a late booking. `plan DATE` and `sheet DATE` start on a later open day, if no dessert is expected before it.

The program exits with 1 for a mistake in what it read, 2 for a wrong option or a file that it can't reach, and 3 if its output was lost.

## Your recipes

[example/recipes.txt](example/recipes.txt) shows a whole file. Weights are in `g` or `kg`, and a line that begins with `#` is a comment.

| Line | Meaning |
|-|-|
| `pantry milk, sugar` | Ingredients that are always at hand, and aren't tracked |
| `recipe lemon curd` | Begins a component, which needs `batch` and `keeps` |
| `batch 600 g` | The smallest workable amount. The list asks for multiples of it |
| `160 g eggs` | What goes into one batch or one portion, from the pantry or another recipe |
| `keeps 5 days` | Its life in days, counting the day that it's made |
| `rests overnight`, `rests 2 nights` | How long until it can be used |
| `freezes 30 days`, `thaws overnight` | Give both if it can be frozen |
| `inherits dates` | It expires no later than any tub that went into it |
| `dessert lemon tart` | Begins a plate |
| `sells 25%` | The share of guests who order it. Without this, only preorders are planned |
| `usual tuesday 40 covers`, `usual monday closed` | A weekday's usual trade. Without a line, it's open with 0 covers |

## A night's entry

An entry, such as [example/friday.txt](example/friday.txt), begins with `night 2027-01-08`, and then has the day's lines in the order that they happened. A tub is `#3`, or `new sweet dough` for the one made that day. A line that begins with `#` is a comment, unless a digit comes next.

| Line | Meaning |
|-|-|
| `made 2 batches praline`, `made 500 g praline` | Fills a tub, from the tubs with the earliest dates |
| `served 12 lemon tart` | Takes from the tubs with the earliest dates |
| `…, from #3, from #5` | After either of those: these tubs were used instead |
| `…, use by 2027-01-10` | After `made` or `found`: it inherits this date, as from a carton of cream |
| `tossed #3`, `tossed 200 g of #3` | Thrown out |
| `froze #3`, `froze 200 g of #3`, `thawed #3` | Went into the freezer, or was taken out that day |
| `thawed #3, on the bench` | Thawed at once, so the lines after it can use it, unless it was frozen before it had rested and still has that to do. Its use-by date is the one that `thawed` gives. The list never asks for this, and reckons on the fridge even for DISCARD |
| `remixed #6 into #10` | The same thing, mixed together under the earlier date |
| `weighed 450 g in #3` | Corrects a tub's weight |
| `found 1 kg puff pastry, made 2026-12-20, frozen 2026-12-22` | Adds a tub that wasn't on record. `frozen` is optional |
| `booked 2027-01-09 36 covers` | The guests who have booked for that day |
| `booked 2027-01-09 12 millefeuille` | A preorder, on top of what the covers will order |
| `expect 2027-02-15 30 covers`, `expect 2027-01-26 closed` | Replaces that date's usual line |

Give one total for a day's covers, and one for each dessert. An entry that books either twice, or has two `expect` lines for a date, is refused. A later entry replaces the figure.

## A usual week

You can say how many guests to expect on each weekday. Add these lines to the example's recipes.txt:

    usual monday closed
    usual tuesday 20 covers
    usual wednesday 20 covers
    usual thursday 30 covers
    usual friday 50 covers
    usual saturday 60 covers
    usual sunday 40 covers

After Friday's entry, `pastry week` then prints the next seven days. Any later date that has a booking or an `expect` would follow.

    WEEK from Sat 9 Jan 2027
      Sat 9 Jan   60 covers (36 booked)
      Sun 10 Jan  40 covers (20 booked)
      Mon 11 Jan  closed
      Tue 12 Jan  20 covers (0 booked)
      Wed 13 Jan  20 covers (0 booked), plus 12 millefeuille
      Thu 14 Jan  30 covers (0 booked)
      Fri 15 Jan  50 covers (0 booked)

An open day is planned for the larger of its usual and its booked covers, with preorders on top. The guests who are expected but haven't booked are called the usual trade. A shortage such as `only 6 of 12 (8 booked)` counts the portions for both kinds of guest.

Nothing is made, taken out of the freezer or served on a closed day, though tubs go on resting, thawing and aging. Its work moves to the latest earlier open day that will do, and if nothing would last, the portions are short. "Tomorrow" is the next open day, and USE FIRST has whatever would expire before the one after it. A closed night needs no entry.

A closed day can't be booked, and a booked day can't be closed by `expect` until its bookings are set to 0. If you close a weekday in recipes.txt, any date that's already booked stays open, with no usual covers.

## What to watch out for

- Correcting an earlier night can renumber tubs that are already labeled. If you undo it and add a forgotten batch, the tubs after that one get new numbers, with no warning. Check your labels, and any later entries, against `pastry tubs`.
- `--more` can record the same lines twice, so give it only the new ones. With a later date, it begins a new night, so head a late booking with the last night that you entered. `undo` takes back either mistake.
- Renaming a recipe strands its tubs. They stay on record under the old name, and nothing is made or served from them.
- Labels print their dates with no year, as does `week`. Take care with anything that keeps for a year, and with the year of a booking.
- recipes.txt can't be a link to a file outside its folder.
- A dessert whose first word is `cover` or `covers` can't be preordered.

## When something is short

Booked portions come first, even those on later days. After that, earlier days come first, and then the order of desserts in recipes.txt. The program plans by rules of thumb, and if they leave portions short, an exact search tries other days and amounts to thaw and mix. A shortage can still be needless, or fall out of that order, in these ways:

- The exact search gets about a third of a second's work for each list, and spends it on bookings first. It can miss a plan that moves dozens of orders, or that shares out a dozen frozen tubs almost to the gram. With a hundred shortages or more, it may not reach the last ones.
- A recipe is mixed at most once a day. If it inherits dates, that one mix has to last for all its uses.
- The list never asks you to freeze or remix a tub, or to thaw one on the bench.
- Tubs aren't kept for a booking whose work is beyond the week, if the rules of thumb can't make even one portion of it.
- Each list is planned afresh, so a booking that was planned in full can come up short on a later day. Over several days, the usual trade can cost a booked portion.
- Something that rests for months can leave over 300 orders to plan, counting each dessert on each day. The program then saves time by not rethinking work from more than two weeks before an order. If something that rests for over two weeks runs out, it may stop trying earlier days, and judge later orders by what is left over. These shortcuts for long rests can misplace or overstate a far-off shortage of the usual trade. For example, one day's walk-ins may go short while the next day's are served. They aren't known to cost a booked portion, but that isn't proved.

The list doesn't always find the least waste. Rarely, a booking beyond the week adds a batch to a day that an earlier list showed.

With 150 recipes and a year of reservations, a list takes about a second, or five if a weekly closure leaves most desserts short. If something that rests for six months runs out, it takes about one, or several with daily bookings or a long menu.

## What is proved, and what is only tested

A proof covers every possible kitchen, while a test covers only those that were tried.

**These are proved of the plan behind each list:**
- It starts from the tubs on record, and changes their dates only by thawing them in the fridge. It makes whole batches, and takes just what each recipe or plate calls for.
- It never uses a tub that is frozen, resting or expired, and never promises the same gram twice.
- It has no work or service on a closed day. Working out which days are closed is only tested.
- Every portion that is expected in its seven days is either planned or reported as short. For later days, that is only tested.

**These are proved of a tub's dates:**
- A tub that is made is ready only after its rest, and lasts no longer than its recipe keeps. If the recipe inherits dates, it doesn't outlast any tub that was drawn on or named after `from`.
- Its use-by date is never after an inherited date, and no freezing, thawing or remixing makes an inherited date later. A remix has the earlier use-by date of the two.
- A frozen tub gains no life but its nights in the freezer, and never outlasts its freezer date. It is ready only once it has thawed and finished its rest, and counts as lost just when it would expire before that in the fridge.
- The bench gives the use-by date that the fridge would, and skips no rest.

**These are proved of a night's entry:**
- Making or serving takes just what is called for, from tubs that are good that day. Freezing and remixing neither gain nor lose a gram.
- It never assumes that you used a tub whose date would make a mix expire before it has rested. You have to name the tub that went in.
- It is never for an earlier night than the last, and is for the same night only with `--more`.

**The proofs leave these out:**
- They don't cover the text that is read, printed and saved. So it is only tested that a line acts on the right tub, amount, day and recipe, with its `use by` date and its way of thawing.
- They don't cover tubs that an older version of the program froze. Such a tub may not age as it thaws, and its rest after the bench can be too short if its recipe has changed.
- They don't show that a remix notices a recipe that was changed to inherit, that a fair entry is accepted, that no work is planned for a past day, or that planning always finishes without a crash.

**These are only tested,** on hundreds of random kitchens, with [a separate ledger](src/ledger.tests) and a model cook:
- Recipes and entries are read as written, and refused when they should be. Tubs, bookings, covers and closed days come out right, even after the recipes change.
- The list, the labels and the sheet have the right tubs, weights and dates. The work is in a workable order, begins in time, and has no unused batch or thaw.
- No portion is short if there is time to make it from scratch, and no booked portion is short that the same list would have planned without the usual trade.
- In kitchens of up to five recipes and eight days, the list serves bookings at least as well as [a cook who works at random](src/witness.tests), or as the rules of thumb do one order at a time. For one order from up to four tubs of dough, in whole batches, every usable tub is counted.

Everything else is tested on examples at most. That includes the wording and layout, the component that is blamed for a shortage, skipped nights, `week`, `undo`, how early a closure moves work and which tubs are kept for after it, speed, the shortcuts, older files, and saving a night whole or not at all despite crashes and other runs.

**These are checked on each run:** kitchen.json has to be well formed, with no impossible date or tub number and no label that disagrees with its tub's dates. Any other wrong value in it goes unnoticed. The exact search may take a booked portion away only if a booking that comes before it gains one.
