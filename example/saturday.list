MORNING LIST for Sat 9 Jan 2027

SHORT
  Sat 9 Jan  millefeuille  only 6 of 8  no more puff pastry can be ready in time

THAW
  #2  puff pastry  1,000 g  ready Sun 10 Jan, use by Mon 11 Jan

USE FIRST
  #1  puff pastry       480 g  use by today, 60 g to spare
  #3  sweet dough       485 g  use by today, 80 g to spare
  #6  lemon curd        110 g  use by today, all spoken for
  #8  pastry cream      280 g  use by today, 60 g to spare
  #9  praline diplomat   40 g  use by today, all spoken for

MAKE, in this order
  1. sweet dough, 1 batch (800 g): ready Sun 10 Jan, use by Tue 12 Jan
        380 g  flour
        220 g  butter
        130 g  sugar
         70 g  eggs
  2. praline diplomat, 1 batch (400 g): ready today, use by today
        220 g  pastry cream from #8
         60 g  praline from #5
        120 g  cream
        2.5 g  gelatin
  3. lemon curd, 1 batch (600 g): ready Sun 10 Jan, use by Wed 13 Jan
        160 g  lemon juice
        160 g  eggs
        140 g  sugar
        140 g  butter

SET ASIDE FOR SERVICE
  6 millefeuille
        420 g  puff pastry from #1
         40 g  praline diplomat from #9
        320 g  praline diplomat from today's batch
         90 g  chocolate sauce from #7
         30 g  hazelnuts
  9 lemon tart
        405 g  sweet dough from #3
        110 g  lemon curd from #6
        520 g  lemon curd from #10

COMING UP
  Sun 10 Jan  make 500 g pastry cream
              make 400 g praline diplomat
  Mon 11 Jan  make 1,000 g puff pastry
  Wed 13 Jan  make 500 g pastry cream
              make 800 g praline diplomat
              make 300 g chocolate sauce
