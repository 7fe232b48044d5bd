# Reviews

## 2027-01-09, at e049b3e

Tried through the built program: odd weights, dates and wordings, the bench with new and older files, a kitchen.json that's cut short, empty or behind a link, `sheet | night`, six runs of one entry at once, and rests of 14 to 180 days. Also about 27,000 random kitchens, each followed by its sheets for over two weeks, with and without its usual trade. None panicked, refused its own sheet or labeled a tub differently from its list. In 33, a later list dropped portions that an earlier one had planned.

README.md admits that a shortage can be needless. Bugs 1, 3 and 4 are listed even so, since each takes just one dessert, and loses booked portions.

### Bug 1. A booking is dropped whole while its ingredient is left to expire

    recipe cherries
      batch 500 g
      rests 5 nights
      keeps 7 days
    recipe cream
      batch 500 g
      keeps 3 days
      inherits dates
      100 g cherries
    recipe gateau
      batch 1 kg
      rests overnight
      keeps 4 days
      500 g cream
    dessert slice
      80 g gateau

The entry:

    night 2027-01-08
    found 500 g cherries, made 2027-01-04
    booked 2027-01-12 12 slice

- Right: make the cream and the gateau on Sun 10 Jan, and serve all 12. NOTES.md has things made earlier when an ingredient can't be had on the day. The program accepts that work when it's entered, and plans just that if the entry also has the unrelated `expect 2027-12-25 closed`.
- It did: `Tue 12 Jan  slice  only 0 of 12  no more cherries can be ready in time`, with no work. Sunday's list has the cherries as `500 g to spare`, and Monday's discards them.
- It also happens with ample notice. In an empty kitchen, enter `night 2027-01-01`, the same booking, `expect 2027-01-05 closed` and `expect 2027-01-06 closed`, and then run `pastry sheet | pastry night` for each day. The lists have the cherries made on the 4th, and through Thu 7 Jan plan all 12. From Fri 8 Jan they say `only 0 of 12`, though the chef did just as they said.

### Bug 2. A list takes two minutes in a kitchen of eight recipes

Take example/recipes.txt, and add `5 g vanilla extract` to the pastry cream, the seven `usual` lines from README.md, and this, with the dessert repeated for `tart 0` to `tart 7`:

    recipe vanilla extract
      batch 500 g
      rests 180 days
      keeps 730 days
    dessert tart 0
      sells 8%
      45 g sweet dough
      60 g pastry cream
      15 g chocolate sauce

Enter example/friday.txt, with `found 2000 g vanilla extract, made 2026-01-01` before `tossed #4`. That's four months' supply, and the next batch takes six.

- Right: a list in seconds. README.md said "several if a dessert is short for months", for 150 recipes. With 5000 g found, it takes 0.6 s.
- It did: `night` took 122 s, and `plan` 134 s, on a busy machine. It's about the same with no closed day. With `rests 90 days` and 1000 g, it takes 12 s on an idle one.

### Bug 3. The usual trade costs a booked portion

    recipe dough
      batch 1 kg
      rests 2 nights
      keeps 3 days
      freezes 30 days
      thaws 0 nights
    recipe crumble
      batch 200 g
      keeps 14 days
      200 g dough
    dessert tart
      sells 10%
      50 g crumble
      50 g dough
    usual tuesday closed
    usual friday 10 covers

Enter this, and then run `pastry sheet | pastry night` for each day:

    night 2027-01-08
    found 150 g dough, made 2027-01-06, frozen 2027-01-07
    booked 2027-01-17 1 tart
    booked 2027-01-21 14 tart

- Right: 3 tarts on Thu 21 Jan, which is what's served without the `usual friday` line (NOTES.md, rule 10). Entering `thawed #1` and `made 1 batch crumble` for Wed 20 Jan gets all 3.
- It did: every list through Mon 18 Jan says `only 3 of 14`. Wednesday's says `only 2 of 14`, makes no crumble, and has the dough that was made for it as `1,000 g to spare`. Two are served, after one tart went to a walk-in on Fri 15 Jan.

### Bug 4. Half a booking is short when one tub of dough is in the fridge and one in the freezer

    recipe dough
      batch 1 kg
      rests 2 nights
      keeps 5 days
      freezes 30 days
      thaws overnight
    recipe shells
      batch 200 g
      keeps 3 days
      200 g dough
    dessert tart
      20 g shells

The entry:

    night 2027-01-08
    found 300 g dough, made 2027-01-05
    found 300 g dough, made 2027-01-01, frozen 2027-01-03
    booked 2027-01-10 20 tart

- Right: bake a batch from #1 on Saturday and one from #2 on Sunday, and serve all 20. README.md said that with two tubs of dough "every tub that could reach the plate is counted". After `made 1 batch shells` and `thawed #2` are entered for Saturday, Sunday's list does serve 20.
- It did: `only 10 of 20`. It thaws #2, makes nothing on Saturday, and has #1 as `use by today, 300 g to spare`.

### For the owner to decide

1. **The bench can skip the rest of a tub from an older kitchen.json**, against rule 1. With the program at 4f3a524 and the example's recipes, enter `made 1 batch sweet dough`, `froze new sweet dough` and `made 1 batch lemon curd` for 8 Jan. Then change the dough to `freezes 21 days` and `thaws 2 nights`. For 10 Jan, today's program accepts `thawed #1, on the bench` and `served 2 lemon tart`, from dough that never rested. With the recipe unchanged, it refuses. NOTES.md allows this, as two of the three times fit. Should such a tub always get its whole rest?
2. **The bench isn't always "ready at once"**, as the ticket asks. Puff pastry that was frozen on the day it was made waits two more nights. This is the open question in NOTES.md.
3. **`--more` can record the same lines twice.** Running one `made 1 batch praline` entry twice with it gives two tubs, without a warning. The refusal of a repeated night suggests `--more`, so a chef who has corrected a file may well do that.
4. **`--more` also takes a new night.** After example/friday.txt, a late booking that's headed `night 2027-01-09` enters Saturday as a day with no work and no service, and prints Sunday's list. `undo` takes it back. Should it be refused?
5. **Dates on labels and in `week` have no year.** Bug 2's extract, made on 9 Jan 2027, shows `use by Sun 7 Jan`, which is in 2029. A booking that's mistyped as `2028-01-11` is accepted, and isn't planned for this January.
