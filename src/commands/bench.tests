// Thawing a tub at once, on the bench.
import server/scenarios { run_command }
import ../main { output_of, refused, with_recipes }

const bench_recipes = """
  pantry flour, cream, raspberries

  recipe puff pastry
    batch 1 kg
    rests 2 nights
    keeps 5 days
    freezes 60 days
    thaws overnight
    500 g flour

  recipe puree
    batch 500 g
    keeps 3 days
    freezes 30 days
    thaws 2 nights
    500 g raspberries

  recipe mousse
    batch 400 g
    keeps 4 days
    inherits dates
    200 g puree
    200 g cream

  dessert millefeuille
    70 g puff pastry

  dessert mousse cup
    100 g mousse
  """

test "a tub from the bench is used that day, and counts as thawed from then on" with scenarios {
  with_recipes(bench_recipes, () => {
    expect output_of("""
      night 2027-01-08
      found 1 kg puff pastry, made 2026-12-20, frozen 2026-12-22
      found 500 g puree, made 2027-01-02, frozen 2027-01-02
      booked 2027-01-09 4 millefeuille
      """)
      == """
        Entered Fri 8 Jan.

        LABEL TONIGHT
          #1  puff pastry  1,000 g  made Sun 20 Dec  use by Fri 19 Feb  frozen
          #2  puree          500 g  made Sat 2 Jan   use by Sun 31 Jan  frozen

        MORNING LIST for Sat 9 Jan 2027

        SHORT
          Sat 9 Jan  millefeuille  only 0 of 4  no more puff pastry can be ready in time

        MAKE, in this order
          Nothing today.

        """

    expect run_command("night", input: "night 2027-01-09\nthawed #1\nserved 4 millefeuille\n")
      == refused(
        "line 3: that takes 280 g of puff pastry, but the usable tubs hold 0 g. Put a 'made', 'found' or 'weighed' line before it"
      )

    expect output_of("""
      night 2027-01-09
      thawed #1, on the bench
      served 4 millefeuille
      """)
      == """
        Entered Sat 9 Jan.

        LABEL TONIGHT
          #1  puff pastry  720 g  made Sun 20 Dec  use by Mon 11 Jan  thawed

        MORNING LIST for Sun 10 Jan 2027

        MAKE, in this order
          Nothing today.

        """

    expect output_of("""
      night 2027-01-10
      thawed #2, on the bench
      made 1 batch mousse
      served 2 mousse cup
      booked 2027-01-11 3 mousse cup
      """)
      == """
        Entered Sun 10 Jan.

        LABEL TONIGHT
          #3  mousse  200 g  made Sun 10 Jan  use by Tue 12 Jan  ready
          #2  puree   300 g  made Sat 2 Jan   use by Tue 12 Jan  thawed

        MORNING LIST for Mon 11 Jan 2027

        USE FIRST
          #1  puff pastry  720 g  use by today, 720 g to spare

        MAKE, in this order
          1. mousse, 1 batch (400 g): ready today, use by Tue 12 Jan
                200 g  puree from #2
                200 g  cream

        SET ASIDE FOR SERVICE
          3 mousse cup
                200 g  mousse from #3
                100 g  mousse from today's batch

        """

    expect run_command("night", input: "night 2027-01-11\nthawed #2, on the bench\n")
      == refused("line 2: #2 isn't frozen")
    expect run_command("night", input: "night 2027-01-11\nfroze #2\n")
      == refused("line 2: this puree has been frozen once already")
  })
}

test "the bench gives the use-by date that the fridge would" with scenarios {
  with_recipes(bench_recipes, () => {
    expect output_of("""
      night 2027-01-08
      found 500 g puree, made 2027-01-02, frozen 2027-01-02
      found 500 g puree, made 2027-01-02, frozen 2027-01-02
      found 500 g puree, made 2026-12-11, frozen 2026-12-11
      thawed #1
      thawed #2, on the bench
      thawed #3, on the bench
      """)
      == """
        Entered Fri 8 Jan.

        LABEL TONIGHT
          #3  puree  500 g  made Fri 11 Dec  use by Sat 9 Jan   thawed
          #1  puree  500 g  made Sat 2 Jan   use by Sun 10 Jan  ready Sun 10 Jan
          #2  puree  500 g  made Sat 2 Jan   use by Sun 10 Jan  thawed

        MORNING LIST for Sat 9 Jan 2027

        USE FIRST
          #3  puree  500 g  use by today, 500 g to spare

        MAKE, in this order
          Nothing today.

        """
  })
}

test "the bench saves a tub that would expire while it thawed in the fridge" with scenarios {
  with_recipes(bench_recipes, () => {
    expect output_of("""
      night 2027-01-08
      found 500 g puree, made 2027-01-02, frozen 2027-01-04
      thawed #1, on the bench
      made 1 batch mousse
      served 3 mousse cup
      """)
      == """
        Entered Fri 8 Jan.

        LABEL TONIGHT
          #2  mousse  100 g  made Fri 8 Jan  use by Fri 8 Jan  DISCARD
          #1  puree   300 g  made Sat 2 Jan  use by Fri 8 Jan  DISCARD

        MORNING LIST for Sat 9 Jan 2027

        DISCARD
          #1  puree   300 g  its last day was Fri 8 Jan
          #2  mousse  100 g  its last day was Fri 8 Jan

        MAKE, in this order
          Nothing today.

        """
  })
}

test "a tub from the bench is labeled as thawed even if its dates stay the same" with scenarios {
  with_recipes(bench_recipes, () => {
    expect output_of("night 2027-01-08\nmade 1 batch puree, use by 2027-01-10\nfroze #1")
      .contains("made Fri 8 Jan  use by Sun 10 Jan  DISCARD\n")
    expect run_command("night --more", input: "night 2027-01-08\nthawed #1, on the bench").stdout
      .contains("LABEL TONIGHT\n  #1  puree  500 g  made Fri 8 Jan  use by Sun 10 Jan  thawed\n")
    expect run_command("tubs").stdout.ends_with("use by Sun 10 Jan  thawed\n")
    expect not output_of("night 2027-01-09").contains("LABEL TONIGHT")
  })
}
