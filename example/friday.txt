night 2027-01-08

# On the first night, enter what's already in the fridge and the freezer.
found 900 g puff pastry, made 2027-01-05
found 1 kg puff pastry, made 2026-12-20, frozen 2026-12-22
found 800 g sweet dough, made 2027-01-06
found 150 g pastry cream, made 2027-01-06
found 350 g praline, made 2027-01-02
found 600 g lemon curd, made 2027-01-05
found 300 g chocolate sauce, made 2027-01-07

tossed #4
made 1 batch pastry cream
made 1 batch praline diplomat
made 1 batch lemon curd
served 6 millefeuille
served 7 lemon tart

booked 2027-01-09 36 covers
booked 2027-01-10 20 covers
booked 2027-01-13 12 millefeuille
