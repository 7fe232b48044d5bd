// Who gets what when the tubs are scarce, and the ways to serve more that are easy to miss.
import server/scenarios { run_command }
import ../books { Tarts, cherry_recipes }
import ../helpers { example_recipes }
import ../main { output_of, refused, with_recipes }

test "a later booking comes before the usual trade, whose night can't be skipped" with scenarios {
  recipes = """
    pantry flour

    usual saturday 40 covers

    recipe puff pastry
      batch 1 kg
      rests 2 nights
      keeps 5 days
      500 g flour

    dessert millefeuille
      sells 10%
      60 g puff pastry
    """
  with_recipes(recipes, () => {
    expect output_of("""
      night 2027-01-08
      found 300 g puff pastry, made 2027-01-06
      booked 2027-01-10 3 millefeuille
      """)
      == """
        Entered Fri 8 Jan.

        LABEL TONIGHT
          #1  puff pastry  300 g  made Wed 6 Jan  use by Sun 10 Jan  ready

        MORNING LIST for Sat 9 Jan 2027

        SHORT
          Sat 9 Jan  millefeuille  only 2 of 4 (0 booked)  no more puff pastry can be ready in time

        MAKE, in this order
          Nothing today.

        SET ASIDE FOR SERVICE
          2 millefeuille
                120 g  puff pastry from #1

        COMING UP
          Thu 14 Jan  make 1,000 g puff pastry

        """

    expect run_command("night", input: "night 2027-01-10\nserved 3 millefeuille\n")
      == refused("line 1: 2027-01-09 has guests expected, so enter that night first")
  })
}

test "the small tub is thawed for two portions, and the big one kept for a party" with scenarios {
  with_recipes(example_recipes, () => {
    expect output_of("""
      night 2027-01-08
      found 1 kg puff pastry, made 2026-12-20, frozen 2026-12-22
      found 200 g puff pastry, made 2026-12-28, frozen 2026-12-30
      expect 2027-01-18 closed
      expect 2027-01-19 closed
      expect 2027-01-20 closed
      booked 2027-01-10 2 millefeuille
      booked 2027-01-22 14 millefeuille
      """)
      == """
        Entered Fri 8 Jan.

        LABEL TONIGHT
          #1  puff pastry  1,000 g  made Sun 20 Dec  use by Fri 19 Feb  frozen
          #2  puff pastry    200 g  made Mon 28 Dec  use by Sat 27 Feb  frozen

        MORNING LIST for Sat 9 Jan 2027

        THAW
          #2  puff pastry  200 g  ready Sun 10 Jan, use by Mon 11 Jan

        MAKE, in this order
          Nothing today.

        COMING UP
          Sun 10 Jan  make 400 g praline
                      make 500 g pastry cream
                      make 400 g praline diplomat
                      make 300 g chocolate sauce

        """
  })
}

test "the big tub goes to an earlier day that needs it" with scenarios {
  with_recipes(example_recipes, () => {
    expect output_of("""
      night 2027-01-08
      found 1 kg puff pastry, made 2026-12-20, frozen 2026-12-22
      found 200 g puff pastry, made 2026-12-28, frozen 2026-12-30
      expect 2027-01-18 closed
      expect 2027-01-19 closed
      expect 2027-01-20 closed
      booked 2027-01-10 3 millefeuille
      booked 2027-01-22 14 millefeuille
      """)
      == """
        Entered Fri 8 Jan.

        LABEL TONIGHT
          #1  puff pastry  1,000 g  made Sun 20 Dec  use by Fri 19 Feb  frozen
          #2  puff pastry    200 g  made Mon 28 Dec  use by Sat 27 Feb  frozen

        MORNING LIST for Sat 9 Jan 2027

        SHORT
          Fri 22 Jan  millefeuille  only 2 of 14  no more puff pastry can be ready in time

        THAW
          #1  puff pastry  1,000 g  ready Sun 10 Jan, use by Mon 11 Jan

        MAKE, in this order
          Nothing today.

        COMING UP
          Sun 10 Jan  make 400 g praline
                      make 500 g pastry cream
                      make 400 g praline diplomat
                      make 300 g chocolate sauce

        """
  })
}

test "a cream that inherits is made early, with its gateau, before the cherries expire"
    with scenarios {
  with_recipes(cherry_recipes, () => {
    expect output_of("""
      night 2027-01-08
      found 500 g cherries, made 2027-01-04
      booked 2027-01-12 12 slice
      """)
      == """
        Entered Fri 8 Jan.

        LABEL TONIGHT
          #1  cherries  500 g  made Mon 4 Jan  use by Sun 10 Jan  ready

        MORNING LIST for Sat 9 Jan 2027

        MAKE, in this order
          Nothing today.

        COMING UP
          Sun 10 Jan  make 500 g cream
                      make 1,000 g gateau

        """
  })
}

test "praline that the plates need isn't used up on more buttercream" with scenarios {
  recipes = """
    recipe praline
      batch 400 g
      rests 2 nights
      keeps 21 days
    recipe buttercream
      batch 400 g
      keeps 2 days
      200 g praline
    recipe gateau
      batch 1 kg
      keeps 3 days
      400 g buttercream
    dessert slice
      80 g gateau
      15 g praline
    """
  with_recipes(recipes, () => {
    expect output_of("""
      night 2027-01-08
      found 200 g praline, made 2027-01-02
      found 400 g buttercream, made 2027-01-08
      booked 2027-01-10 12 slice
      """)
      == """
        Entered Fri 8 Jan.

        LABEL TONIGHT
          #2  buttercream  400 g  made Fri 8 Jan  use by Sat 9 Jan   ready
          #1  praline      200 g  made Sat 2 Jan  use by Fri 22 Jan  ready

        MORNING LIST for Sat 9 Jan 2027

        USE FIRST
          #2  buttercream  400 g  use by today, all spoken for

        MAKE, in this order
          1. gateau, 1 batch (1,000 g): ready today, use by Mon 11 Jan
                400 g  buttercream from #2

        """
  })
}

test "the gateau is all made while there's sponge and buttercream for it" with scenarios {
  recipes = """
    recipe custard
      batch 200 g
      rests overnight
      keeps 2 days
    recipe sponge
      batch 2 kg
      rests 2 nights
      keeps 3 days
    recipe praline
      batch 2 kg
      rests 2 nights
      keeps 21 days
    recipe buttercream
      batch 300 g
      keeps 3 days
      150 g custard
      150 g praline
    recipe gateau
      batch 300 g
      keeps 3 days
      150 g sponge
      240 g buttercream
    dessert slice
      80 g gateau
      10 g praline
    usual wednesday closed
    """
  with_recipes(recipes, () => {
    expect output_of("""
      night 2027-01-26
      found 200 g praline, made 2027-01-24
      found 2 kg praline, made 2027-01-26
      found 4 kg sponge, made 2027-01-26
      found 3600 g buttercream, made 2027-01-26
      booked 2027-01-29 51 slice
      """)
      == """
        Entered Tue 26 Jan.

        LABEL TONIGHT
          #4  buttercream  3,600 g  made Tue 26 Jan  use by Thu 28 Jan  ready
          #1  praline        200 g  made Sun 24 Jan  use by Sat 13 Feb  ready
          #2  praline      2,000 g  made Tue 26 Jan  use by Mon 15 Feb  ready
          #3  sponge       4,000 g  made Tue 26 Jan  use by Thu 28 Jan  ready

        MORNING LIST for Thu 28 Jan 2027

        USE FIRST
          #3  sponge       4,000 g  use by today, 1,900 g to spare
          #4  buttercream  3,600 g  use by today, 240 g to spare
          #1  praline        200 g  use by Sat 13 Feb, all spoken for

        MAKE, in this order
          1. gateau, 14 batches (4,200 g): ready today, use by Sat 30 Jan
              2,100 g  sponge from #3
              3,360 g  buttercream from #4

        """
  })
}

test "shells are baked from the fridge on one day, and from the freezer on the next"
    with scenarios {
  with_recipes(Tarts {}.recipes(), () => {
    expect output_of("""
      night 2027-01-08
      found 300 g dough, made 2027-01-05
      found 300 g dough, made 2027-01-01, frozen 2027-01-03
      booked 2027-01-10 20 tart
      """)
      == """
        Entered Fri 8 Jan.

        LABEL TONIGHT
          #1  dough  300 g  made Tue 5 Jan  use by Sat 9 Jan  ready
          #2  dough  300 g  made Fri 1 Jan  use by Mon 1 Feb  frozen

        MORNING LIST for Sat 9 Jan 2027

        THAW
          #2  dough  300 g  ready Sun 10 Jan, use by Mon 11 Jan

        USE FIRST
          #1  dough  300 g  use by today, 100 g to spare

        MAKE, in this order
          1. shells, 1 batch (200 g): ready today, use by Mon 11 Jan
                200 g  dough from #1

        COMING UP
          Sun 10 Jan  make 200 g shells

        """
  })
}

test "a booking that's too large still gets all that both tubs can give" with scenarios {
  with_recipes(Tarts {}.recipes(), () => {
    expect output_of("""
      night 2027-01-08
      found 300 g dough, made 2027-01-05
      found 300 g dough, made 2027-01-01, frozen 2027-01-03
      booked 2027-01-10 25 tart
      """)
      == """
        Entered Fri 8 Jan.

        LABEL TONIGHT
          #1  dough  300 g  made Tue 5 Jan  use by Sat 9 Jan  ready
          #2  dough  300 g  made Fri 1 Jan  use by Mon 1 Feb  frozen

        MORNING LIST for Sat 9 Jan 2027

        SHORT
          Sun 10 Jan  tart  only 20 of 25  no more dough can be ready in time

        THAW
          #2  dough  300 g  ready Sun 10 Jan, use by Mon 11 Jan

        USE FIRST
          #1  dough  300 g  use by today, 100 g to spare

        MAKE, in this order
          1. shells, 1 batch (200 g): ready today, use by Mon 11 Jan
                200 g  dough from #1

        COMING UP
          Sun 10 Jan  make 200 g shells

        """
  })
}

test "both tubs are shared between a booking and the walk-ins" with scenarios {
  with_recipes(Tarts { more: "sells 25%" }.recipes(), () => {
    expect output_of("""
      night 2027-01-08
      found 300 g dough, made 2027-01-05
      found 300 g dough, made 2027-01-01, frozen 2027-01-03
      expect 2027-01-10 100 covers
      booked 2027-01-10 5 tart
      """)
      == """
        Entered Fri 8 Jan.

        LABEL TONIGHT
          #1  dough  300 g  made Tue 5 Jan  use by Sat 9 Jan  ready
          #2  dough  300 g  made Fri 1 Jan  use by Mon 1 Feb  frozen

        MORNING LIST for Sat 9 Jan 2027

        SHORT
          Sun 10 Jan  tart  only 20 of 30 (5 booked)  no more dough can be ready in time

        THAW
          #2  dough  300 g  ready Sun 10 Jan, use by Mon 11 Jan

        USE FIRST
          #1  dough  300 g  use by today, 100 g to spare

        MAKE, in this order
          1. shells, 1 batch (200 g): ready today, use by Mon 11 Jan
                200 g  dough from #1

        COMING UP
          Sun 10 Jan  make 200 g shells

        """
  })
}
