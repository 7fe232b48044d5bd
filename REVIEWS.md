# Reviews

## 2027-01-09, at e049b3e

Tried through the built program: odd weights, dates and wordings, the bench with new and older files, a kitchen.json that's cut short, empty or behind a link, `sheet | night`, six runs of one entry at once, and rests of 14 to 180 days. Also about 27,000 random kitchens, each followed by its sheets for over two weeks, with and without its usual trade. None panicked, refused its own sheet or labeled a tub differently from its list. In 33, a later list dropped portions that an earlier one had planned.

README.md admits that a shortage can be needless. Bugs 1, 3 and 4 are listed even so, since each takes just one dessert, and loses booked portions.

### Bug 1. A booking is dropped whole while its ingredient is left to expire

    recipe cherries
      batch 500 g
      rests 5 nights
      keeps 7 days
    recipe cream
      batch 500 g
      keeps 3 days
      inherits dates
      100 g cherries
    recipe gateau
      batch 1 kg
      rests overnight
      keeps 4 days
      500 g cream
    dessert slice
      80 g gateau

The entry:

    night 2027-01-08
    found 500 g cherries, made 2027-01-04
    booked 2027-01-12 12 slice

- Right: make the cream and the gateau on Sun 10 Jan, and serve all 12. NOTES.md has things made earlier when an ingredient can't be had on the day. The program accepts that work when it's entered, and plans just that if the entry also has the unrelated `expect 2027-12-25 closed`.
- It did: `Tue 12 Jan  slice  only 0 of 12  no more cherries can be ready in time`, with no work. Sunday's list has the cherries as `500 g to spare`, and Monday's discards them.
- It also happens with ample notice. In an empty kitchen, enter `night 2027-01-01`, the same booking, `expect 2027-01-05 closed` and `expect 2027-01-06 closed`, and then run `pastry sheet | pastry night` for each day. The lists have the cherries made on the 4th, and through Thu 7 Jan plan all 12. From Fri 8 Jan they say `only 0 of 12`, though the chef did just as they said.

### Bug 2. A list takes two minutes in a kitchen of eight recipes

Take example/recipes.txt, and add `5 g vanilla extract` to the pastry cream, the seven `usual` lines from README.md, and this, with the dessert repeated for `tart 0` to `tart 7`:

    recipe vanilla extract
      batch 500 g
      rests 180 days
      keeps 730 days
    dessert tart 0
      sells 8%
      45 g sweet dough
      60 g pastry cream
      15 g chocolate sauce

Enter example/friday.txt, with `found 2000 g vanilla extract, made 2026-01-01` before `tossed #4`. That's four months' supply, and the next batch takes six.

- Right: a list in seconds. README.md said "several if a dessert is short for months", for 150 recipes. With 5000 g found, it takes 0.6 s.
- It did: `night` took 122 s, and `plan` 134 s, on a busy machine. It's about the same with no closed day. With `rests 90 days` and 1000 g, it takes 12 s on an idle one.

### Bug 3. The usual trade costs a booked portion

    recipe dough
      batch 1 kg
      rests 2 nights
      keeps 3 days
      freezes 30 days
      thaws 0 nights
    recipe crumble
      batch 200 g
      keeps 14 days
      200 g dough
    dessert tart
      sells 10%
      50 g crumble
      50 g dough
    usual tuesday closed
    usual friday 10 covers

Enter this, and then run `pastry sheet | pastry night` for each day:

    night 2027-01-08
    found 150 g dough, made 2027-01-06, frozen 2027-01-07
    booked 2027-01-17 1 tart
    booked 2027-01-21 14 tart

- Right: 3 tarts on Thu 21 Jan, which is what's served without the `usual friday` line (NOTES.md, rule 10). Entering `thawed #1` and `made 1 batch crumble` for Wed 20 Jan gets all 3.
- It did: every list through Mon 18 Jan says `only 3 of 14`. Wednesday's says `only 2 of 14`, makes no crumble, and has the dough that was made for it as `1,000 g to spare`. Two are served, after one tart went to a walk-in on Fri 15 Jan.

### Bug 4. Half a booking is short when one tub of dough is in the fridge and one in the freezer

    recipe dough
      batch 1 kg
      rests 2 nights
      keeps 5 days
      freezes 30 days
      thaws overnight
    recipe shells
      batch 200 g
      keeps 3 days
      200 g dough
    dessert tart
      20 g shells

The entry:

    night 2027-01-08
    found 300 g dough, made 2027-01-05
    found 300 g dough, made 2027-01-01, frozen 2027-01-03
    booked 2027-01-10 20 tart

- Right: bake a batch from #1 on Saturday and one from #2 on Sunday, and serve all 20. README.md said that with two tubs of dough "every tub that could reach the plate is counted". After `made 1 batch shells` and `thawed #2` are entered for Saturday, Sunday's list does serve 20.
- It did: `only 10 of 20`. It thaws #2, makes nothing on Saturday, and has #1 as `use by today, 300 g to spare`.

### For the owner to decide

1. **The bench can skip the rest of a tub from an older kitchen.json**, against rule 1. With the program at 4f3a524 and the example's recipes, enter `made 1 batch sweet dough`, `froze new sweet dough` and `made 1 batch lemon curd` for 8 Jan. Then change the dough to `freezes 21 days` and `thaws 2 nights`. For 10 Jan, today's program accepts `thawed #1, on the bench` and `served 2 lemon tart`, from dough that never rested. With the recipe unchanged, it refuses. NOTES.md allows this, as two of the three times fit. Should such a tub always get its whole rest?
2. **The bench isn't always "ready at once"**, as the ticket asks. Puff pastry that was frozen on the day it was made waits two more nights. This is the open question in NOTES.md.
3. **`--more` can record the same lines twice.** Running one `made 1 batch praline` entry twice with it gives two tubs, without a warning. The refusal of a repeated night suggests `--more`, so a chef who has corrected a file may well do that.
4. **`--more` also takes a new night.** After example/friday.txt, a late booking that's headed `night 2027-01-09` enters Saturday as a day with no work and no service, and prints Sunday's list. `undo` takes it back. Should it be refused?
5. **Dates on labels and in `week` have no year.** Bug 2's extract, made on 9 Jan 2027, shows `use by Sun 7 Jan`, which is in 2029. A booking that's mistyped as `2028-01-11` is accepted, and isn't planned for this January.

## 2027-01-09, at f61c6e3

A second look at the same code, where the first didn't go. The numbers go on from those above. Tried through the built program:
- 27,000 random kitchens of up to 20 recipes, with lives of up to 60 days and holidays of up to 45, each followed by its sheets. None panicked or refused its own sheet. In 23, portions went unserved that could have been made from scratch when the kitchen was first entered.
- 400,000 single lists. 100,000 of them had up to 45 recipes and holidays of up to 120 days, and none of those took over four seconds.
- The example's recipes with two or three frozen tubs, against every choice of days to thaw them.
- 1,100 histories without the bench, with freezing, remixing, changed recipes and `undo`, through this program and the one at 4f3a524. Every answer was the same, as rule 12 asks.
- Odd names through `sheet | night`, linked folders, correcting an earlier night, 300 runs killed at random, and a save with too little room. kitchen.json was always whole.

I found no wrong date and no lost entry. The three bugs are needless shortages, which README.md admits in general. Bugs 5 and 6 lose booked portions, and 5 and 7 go against something that NOTES.md or README.md says.

### Bug 5. The big frozen tub is thawed for two portions, and a party of 14 gets the small one

With example/recipes.txt as it is:

    night 2027-01-08
    found 1 kg puff pastry, made 2026-12-20, frozen 2026-12-22
    found 200 g puff pastry, made 2026-12-28, frozen 2026-12-30
    expect 2027-01-18 closed
    expect 2027-01-19 closed
    expect 2027-01-20 closed
    booked 2027-01-10 2 millefeuille
    booked 2027-01-22 14 millefeuille

- Right: thaw #2 on Saturday and #1 on Thu 21 Jan, and serve both bookings. NOTES.md gives first call on a frozen tub to portions that a closure leaves no other way to make. If Saturday's sheet is changed to `thawed #2`, the later lists serve all 16.
- It did: `Fri 22 Jan  millefeuille  only 2 of 14`, with #1 under THAW on Saturday. A chef who follows the lists uses 140 g of it, discards 860 g on Tuesday, and serves 2 on the 22nd.

### Bug 6. With 199 g of praline a booking is planned in full, and with 200 g not at all

The praline is both on the plate and in the buttercream.

    recipe praline
      batch 400 g
      rests 2 nights
      keeps 21 days
    recipe buttercream
      batch 400 g
      keeps 2 days
      200 g praline
    recipe gateau
      batch 1 kg
      keeps 3 days
      400 g buttercream
    dessert slice
      80 g gateau
      15 g praline

The entry:

    night 2027-01-08
    found 200 g praline, made 2027-01-02
    found 400 g buttercream, made 2027-01-08
    booked 2027-01-10 12 slice

- Right: make the gateau on Saturday from #2, and serve all 12 with 180 g of the praline. That's just what it plans if 180 g or 199 g is found. More stock shouldn't mean fewer portions.
- It did: `only 0 of 12  no more praline can be ready in time`, with no work, and the buttercream as `use by today, 400 g to spare`. Sunday's list discards it. With 379 g of praline, it plans 11.

A chef who books three weeks ahead in an empty kitchen can lose portions like this too:

    recipe custard
      batch 200 g
      rests overnight
      keeps 2 days
    recipe sponge
      batch 2 kg
      rests 2 nights
      keeps 3 days
    recipe praline
      batch 2 kg
      rests 2 nights
      keeps 21 days
    recipe buttercream
      batch 300 g
      keeps 3 days
      150 g custard
      150 g praline
    recipe gateau
      batch 300 g
      keeps 3 days
      150 g sponge
      240 g buttercream
    dessert slice
      80 g gateau
      10 g praline
    usual wednesday closed

Enter `night 2027-01-08` and `booked 2027-01-29 51 slice`, and then run `pastry sheet | pastry night` for each day.

- Right: 14 batches of gateau on Thu 28 Jan, as Tuesday's list said. If that's entered, all 51 are served.
- It did: Thursday's list makes 13, and says `only 48 of 51  no more praline can be ready in time`. The fridge then holds 2,200 g of praline, and the 51 plates need 510 g.

### Bug 7. A booking is called short though there are 12 days to make it from scratch

    recipe puree
      batch 200 g
      rests overnight
      keeps 3 days
    recipe jelly
      batch 1 kg
      rests 5 nights
      keeps 60 days
      800 g puree
    recipe mousse
      batch 1 kg
      keeps 14 days
      inherits dates
      500 g puree
      800 g jelly
    dessert verrine
      20 g mousse

The entry:

    night 2027-01-08
    made 8 batches puree
    expect 2027-01-10 closed
    expect 2027-01-11 closed
    expect 2027-01-13 closed
    booked 2027-01-15 6 verrine
    booked 2027-01-17 6 verrine
    booked 2027-01-18 4 verrine
    booked 2027-01-21 2 verrine

- Right: no shortage. Make puree on the 15th and the 20th, jelly on the 16th and mousse on the 21st. README.md lists as tested that "no portion is short if there's time to make it from scratch on the open days".
- It did: Saturday's list says `Thu 21 Jan  verrine  only 0 of 2  no more puree can be ready in time`. Tuesday's list plans both portions, with nothing else changed, so they're lost only if the chef has turned the guests away by then. It's rare: I saw it in one random kitchen.

### For the owner to decide

6. **Correcting an earlier night can renumber tubs that are already labeled.** Enter example/friday.txt, and then `tossed #8`, the pastry cream, for Saturday. Undo both, add a forgotten `made 1 batch praline` before Friday's `made 1 batch pastry cream`, and enter both again. Now #8 is the fresh praline, so Saturday's entry tosses that, and the cream stays on record as #9. LABEL TONIGHT has the new numbers, but nothing says that they've changed. Should `undo` warn of this?
7. **Renaming a recipe strands its tubs, without a warning.** After example/friday.txt, change `puff pastry` to `puff dough` throughout recipes.txt. The list says `only 0 of 8` millefeuille, has #1 as `480 g to spare`, and no longer thaws #2. Should it point out tubs that have no recipe?
8. **recipes.txt can't be a link to a file outside the kitchen's folder**, as for two kitchens with one book. It's refused with `access is denied`, after a long message about package.stet. A link to the whole folder works.
9. **A dessert whose first word is `cover` can't be preordered.** `booked 2027-01-10 3 cover crop` is refused with `didn't expect 'crop'`.
