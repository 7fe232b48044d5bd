# What's always at hand. These are weighed out for you, but not tracked.
pantry butter, chocolate, cream, eggs, flour, gelatin, hazelnuts
pantry lemon juice, milk, salt, starch, sugar, yolks

recipe puff pastry
  batch 1 kg
  rests 2 nights
  keeps 5 days
  freezes 60 days
  thaws overnight
  500 g flour
  400 g butter
  7.5 g salt

recipe sweet dough
  batch 800 g
  rests overnight
  keeps 4 days
  freezes 30 days
  thaws overnight
  380 g flour
  220 g butter
  130 g sugar
  70 g eggs

recipe praline
  batch 400 g
  keeps 21 days
  240 g hazelnuts
  160 g sugar

recipe pastry cream
  batch 500 g
  keeps 2 days
  330 g milk
  70 g yolks
  70 g sugar
  30 g starch

recipe praline diplomat
  batch 400 g
  keeps 3 days
  inherits dates
  220 g pastry cream
  60 g praline
  120 g cream
  2.5 g gelatin

recipe lemon curd
  batch 600 g
  rests overnight
  keeps 5 days
  160 g lemon juice
  160 g eggs
  140 g sugar
  140 g butter

recipe chocolate sauce
  batch 300 g
  keeps 7 days
  130 g chocolate
  170 g cream

dessert millefeuille
  sells 20%
  70 g puff pastry
  60 g praline diplomat
  15 g chocolate sauce
  5 g hazelnuts

dessert lemon tart
  sells 25%
  45 g sweet dough
  70 g lemon curd
