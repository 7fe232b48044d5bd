// The dates of tubs that are frozen, thawed, found and remixed.
import server/scenarios
import ../main { output_of, with_freezer }

test "a cream that keeps two days isn't good on its fifth in the fridge" with scenarios {
  with_freezer(() => {
    _ = output_of("night 2027-01-08\nfound 500 g pastry cream, made 2027-01-07\nfroze #1")
    expect output_of("night 2027-01-11\nthawed #1")
      .contains("#1  pastry cream  500 g  made Thu 7 Jan  use by Mon 11 Jan  DISCARD\n")
  })
}

test "a tub that would expire as it thaws is discarded, and the list thaws another" with scenarios {
  with_freezer(() => {
    expect output_of("""
      night 2027-01-08
      found 1 kg puff pastry, made 2026-12-20, frozen 2026-12-22
      found 500 g pastry cream, made 2027-01-07
      froze #2
      booked 2027-01-10 10 millefeuille
      """)
      == """
        Entered Fri 8 Jan.

        LABEL TONIGHT
          #2  pastry cream    500 g  made Thu 7 Jan   use by Sat 6 Feb   DISCARD
          #1  puff pastry   1,000 g  made Sun 20 Dec  use by Fri 19 Feb  frozen

        MORNING LIST for Sat 9 Jan 2027

        DISCARD
          #2  pastry cream  500 g  it would expire before it's ready

        THAW
          #1  puff pastry  1,000 g  ready Sun 10 Jan, use by Mon 11 Jan

        MAKE, in this order
          Nothing today.

        """
  })
}

test "a tub that's found frozen ages while it thaws" with scenarios {
  with_freezer(() => {
    expect output_of("""
      night 2027-01-11
      found 800 g sweet dough, made 2027-01-06, frozen 2027-01-08
      thawed #1
      found 300 g sweet dough, made 2027-01-05, frozen 2027-01-08
      """)
      == """
        Entered Mon 11 Jan.

        LABEL TONIGHT
          #1  sweet dough  800 g  made Wed 6 Jan  use by Tue 12 Jan  thawed
          #2  sweet dough  300 g  made Tue 5 Jan  use by Sat 6 Feb   DISCARD

        MORNING LIST for Tue 12 Jan 2027

        DISCARD
          #2  sweet dough  300 g  it would expire before it's ready

        USE FIRST
          #1  sweet dough  800 g  use by today, 800 g to spare

        MAKE, in this order
          Nothing today.

        """
  })
}

test "a tub that's found has the dates of one that's made and frozen, up to what it inherits"
    with scenarios {
  with_freezer(() => {
    expect output_of("""
      night 2027-01-01
      made 1 batch sweet dough, use by 2027-01-20
      froze #1
      found 800 g sweet dough, made 2027-01-01, frozen 2027-01-01, use by 2027-01-20
      found 100 g praline, made 2026-12-26
      made 1 batch praline mousse
      froze 160 g of new praline mousse
      found 160 g praline mousse, made 2027-01-01, frozen 2027-01-01, use by 2027-01-15
      """)
      == """
        Entered Fri 1 Jan.

        LABEL TONIGHT
          #4  praline mousse  240 g  made Fri 1 Jan  use by Sun 3 Jan   ready
          #5  praline mousse  160 g  made Fri 1 Jan  use by Fri 15 Jan  frozen
          #6  praline mousse  160 g  made Fri 1 Jan  use by Fri 15 Jan  frozen
          #1  sweet dough     800 g  made Fri 1 Jan  use by Wed 20 Jan  frozen
          #2  sweet dough     800 g  made Fri 1 Jan  use by Wed 20 Jan  frozen

        MORNING LIST for Sat 2 Jan 2027

        MAKE, in this order
          Nothing today.

        """

    expect output_of("""
      night 2027-01-14
      tossed #4
      thawed #1
      thawed #2
      thawed #5
      booked 2027-01-15 2 mousse cup
      """)
      == """
        Entered Thu 14 Jan.

        LABEL TONIGHT
          #5  praline mousse  160 g  made Fri 1 Jan  use by Fri 15 Jan  thawed
          #1  sweet dough     800 g  made Fri 1 Jan  use by Sun 17 Jan  ready Sat 16 Jan
          #2  sweet dough     800 g  made Fri 1 Jan  use by Sun 17 Jan  ready Sat 16 Jan

        MORNING LIST for Fri 15 Jan 2027

        DISCARD
          #6  praline mousse  160 g  it would expire before it's ready

        USE FIRST
          #5  praline mousse  160 g  use by today, all spoken for

        MAKE, in this order
          Nothing today.

        SET ASIDE FOR SERVICE
          2 mousse cup
                160 g  praline mousse from #5

        """
  })
}

test "a remix and a part that's frozen apart keep their own and inherited dates" with scenarios {
  with_freezer(() => {
    expect output_of("""
      night 2027-01-08
      found 300 g sweet dough, made 2027-01-07
      made 1 batch sweet dough, use by 2027-01-20
      remixed #2 into #1
      froze 400 g of #1
      froze #1
      thawed #1
      """)
      == """
        Entered Fri 8 Jan.

        LABEL TONIGHT
          #1  sweet dough  700 g  made Thu 7 Jan  use by Sun 10 Jan  ready Sun 10 Jan
          #3  sweet dough  400 g  made Thu 7 Jan  use by Wed 20 Jan  frozen

        MORNING LIST for Sat 9 Jan 2027

        MAKE, in this order
          Nothing today.

        """
  })
}
