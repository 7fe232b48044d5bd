// These tests run the real main on a simulated machine.
import random
import server/scenarios {
  CommandResult, check_all_or_nothing, check_concurrent, read_file, run_command, start_command,
  write_file,
}
import ./book_file
import ./books { Tarts, cherry_recipes }
import ./helpers { closed, example_recipes, january, plain_lines }
import ./ledger { Entry, Jar, Ledger, books_the_same, described }
import ./random_kitchen
import ./station { Station, typed_line }
import ./units { Day }

// Runs a test's commands in a kitchen where Thursday has been entered.
pub fn with_kitchen(scene: fn()) {
  scenarios.run(
    main,
    autostart: false,
    files: [
      ("recipes.txt", example_recipes),
      ("friday", "night 2027-01-08\nmade 1 batch lemon curd\n"),
      ("extra", "night 2027-01-08\nmade 1 batch chocolate sauce\n"),
    ],
    () => {
      expect run_command("night", input: "night 2027-01-07\nmade 1 batch praline").exit_code == 0
      scene()
    },
  )
}

pub fn refused(message: Str) -> CommandResult {
  CommandResult { exit_code: 1, stderr: "pastry: {message}\n" }
}

test "tubs are remembered from night to night" with scenarios {
  with_kitchen(() => {
    expect run_command("night friday").stdout == """
      Entered Fri 8 Jan.

      LABEL TONIGHT
        #2  lemon curd  600 g  made Fri 8 Jan  use by Tue 12 Jan  ready

      MORNING LIST for Sat 9 Jan 2027

      MAKE, in this order
        Nothing today.

      """
    expect run_command("tubs").stdout == """
      2 tubs on the morning of Sat 9 Jan
      #2  lemon curd  600 g  made Fri 8 Jan  use by Tue 12 Jan  ready
      #1  praline     400 g  made Thu 7 Jan  use by Wed 27 Jan  ready

      """
  })
}

const example_friday: Str = embed "../example/friday.txt"
const example_list: Str = embed "../example/saturday.list"

test "the example night gives the example list" with scenarios {
  scenarios.run(main, autostart: false, files: [("recipes.txt", example_recipes)], () => {
    expect run_command("night", input: example_friday).stdout.ends_with(example_list)
    expect run_command("plan") == CommandResult { stdout: example_list }
  })
}

const freezer_recipes = """
  pantry butter, cream, flour, hazelnuts, milk

  recipe puff pastry
    batch 1 kg
    rests 2 nights
    keeps 5 days
    freezes 60 days
    thaws overnight
    500 g flour

  recipe sweet dough
    batch 800 g
    rests overnight
    keeps 4 days
    freezes 30 days
    thaws overnight
    380 g flour

  recipe pastry cream
    batch 500 g
    keeps 2 days
    freezes 30 days
    thaws 3 nights
    330 g milk

  recipe praline
    batch 400 g
    keeps 21 days
    240 g hazelnuts

  recipe praline mousse
    batch 400 g
    keeps 3 days
    inherits dates
    freezes 30 days
    thaws overnight
    100 g praline
    300 g cream

  dessert millefeuille
    70 g puff pastry

  dessert tart
    sells 25%
    45 g sweet dough

  dessert mousse cup
    80 g praline mousse
  """

pub fn with_recipes(recipes: Str, scene: fn()) {
  scenarios.run(main, autostart: false, files: [("recipes.txt", recipes)], scene)
}

// Runs a test's commands in a new kitchen, most of whose recipes can be frozen.
fn with_freezer(scene: fn()) { with_recipes(freezer_recipes, scene) }

// Enters a night that has to be accepted.
pub fn output_of(entry: Str) -> Text {
  outcome = run_command("night", input: entry)
  expect outcome.exit_code == 0 and outcome.stderr == ""
  outcome.stdout
}

test "a cream that keeps two days isn't good on its fifth in the fridge" with scenarios {
  with_freezer(() => {
    _ = output_of("night 2027-01-08\nfound 500 g pastry cream, made 2027-01-07\nfroze #1")
    expect output_of("night 2027-01-11\nthawed #1")
      .contains("#1  pastry cream  500 g  made Thu 7 Jan  use by Mon 11 Jan  DISCARD\n")
  })
}

test "a tub that would expire as it thaws is discarded, and the list thaws another" with scenarios {
  with_freezer(() => {
    expect output_of("""
      night 2027-01-08
      found 1 kg puff pastry, made 2026-12-20, frozen 2026-12-22
      found 500 g pastry cream, made 2027-01-07
      froze #2
      booked 2027-01-10 10 millefeuille
      """)
      == """
        Entered Fri 8 Jan.

        LABEL TONIGHT
          #2  pastry cream    500 g  made Thu 7 Jan   use by Sat 6 Feb   DISCARD
          #1  puff pastry   1,000 g  made Sun 20 Dec  use by Fri 19 Feb  frozen

        MORNING LIST for Sat 9 Jan 2027

        DISCARD
          #2  pastry cream  500 g  it would expire before it's ready

        THAW
          #1  puff pastry  1,000 g  ready Sun 10 Jan, use by Mon 11 Jan

        MAKE, in this order
          Nothing today.

        """
  })
}

test "a tub that's found frozen ages while it thaws" with scenarios {
  with_freezer(() => {
    expect output_of("""
      night 2027-01-11
      found 800 g sweet dough, made 2027-01-06, frozen 2027-01-08
      thawed #1
      found 300 g sweet dough, made 2027-01-05, frozen 2027-01-08
      """)
      == """
        Entered Mon 11 Jan.

        LABEL TONIGHT
          #1  sweet dough  800 g  made Wed 6 Jan  use by Tue 12 Jan  thawed
          #2  sweet dough  300 g  made Tue 5 Jan  use by Sat 6 Feb   DISCARD

        MORNING LIST for Tue 12 Jan 2027

        DISCARD
          #2  sweet dough  300 g  it would expire before it's ready

        USE FIRST
          #1  sweet dough  800 g  use by today, 800 g to spare

        MAKE, in this order
          Nothing today.

        """
  })
}

test "a tub that's found has the dates of one that's made and frozen, up to what it inherits"
    with scenarios {
  with_freezer(() => {
    expect output_of("""
      night 2027-01-01
      made 1 batch sweet dough, use by 2027-01-20
      froze #1
      found 800 g sweet dough, made 2027-01-01, frozen 2027-01-01, use by 2027-01-20
      found 100 g praline, made 2026-12-26
      made 1 batch praline mousse
      froze 160 g of new praline mousse
      found 160 g praline mousse, made 2027-01-01, frozen 2027-01-01, use by 2027-01-15
      """)
      == """
        Entered Fri 1 Jan.

        LABEL TONIGHT
          #4  praline mousse  240 g  made Fri 1 Jan  use by Sun 3 Jan   ready
          #5  praline mousse  160 g  made Fri 1 Jan  use by Fri 15 Jan  frozen
          #6  praline mousse  160 g  made Fri 1 Jan  use by Fri 15 Jan  frozen
          #1  sweet dough     800 g  made Fri 1 Jan  use by Wed 20 Jan  frozen
          #2  sweet dough     800 g  made Fri 1 Jan  use by Wed 20 Jan  frozen

        MORNING LIST for Sat 2 Jan 2027

        MAKE, in this order
          Nothing today.

        """

    expect output_of("""
      night 2027-01-14
      tossed #4
      thawed #1
      thawed #2
      thawed #5
      booked 2027-01-15 2 mousse cup
      """)
      == """
        Entered Thu 14 Jan.

        LABEL TONIGHT
          #5  praline mousse  160 g  made Fri 1 Jan  use by Fri 15 Jan  thawed
          #1  sweet dough     800 g  made Fri 1 Jan  use by Sun 17 Jan  ready Sat 16 Jan
          #2  sweet dough     800 g  made Fri 1 Jan  use by Sun 17 Jan  ready Sat 16 Jan

        MORNING LIST for Fri 15 Jan 2027

        DISCARD
          #6  praline mousse  160 g  it would expire before it's ready

        USE FIRST
          #5  praline mousse  160 g  use by today, all spoken for

        MAKE, in this order
          Nothing today.

        SET ASIDE FOR SERVICE
          2 mousse cup
                160 g  praline mousse from #5

        """
  })
}

test "a remix and a part that's frozen apart keep their own and inherited dates" with scenarios {
  with_freezer(() => {
    expect output_of("""
      night 2027-01-08
      found 300 g sweet dough, made 2027-01-07
      made 1 batch sweet dough, use by 2027-01-20
      remixed #2 into #1
      froze 400 g of #1
      froze #1
      thawed #1
      """)
      == """
        Entered Fri 8 Jan.

        LABEL TONIGHT
          #1  sweet dough  700 g  made Thu 7 Jan  use by Sun 10 Jan  ready Sun 10 Jan
          #3  sweet dough  400 g  made Thu 7 Jan  use by Wed 20 Jan  frozen

        MORNING LIST for Sat 9 Jan 2027

        MAKE, in this order
          Nothing today.

        """
  })
}

const bench_recipes = """
  pantry flour, cream, raspberries

  recipe puff pastry
    batch 1 kg
    rests 2 nights
    keeps 5 days
    freezes 60 days
    thaws overnight
    500 g flour

  recipe puree
    batch 500 g
    keeps 3 days
    freezes 30 days
    thaws 2 nights
    500 g raspberries

  recipe mousse
    batch 400 g
    keeps 4 days
    inherits dates
    200 g puree
    200 g cream

  dessert millefeuille
    70 g puff pastry

  dessert mousse cup
    100 g mousse
  """

test "a tub from the bench is used that day, and counts as thawed from then on" with scenarios {
  with_recipes(bench_recipes, () => {
    expect output_of("""
      night 2027-01-08
      found 1 kg puff pastry, made 2026-12-20, frozen 2026-12-22
      found 500 g puree, made 2027-01-02, frozen 2027-01-02
      booked 2027-01-09 4 millefeuille
      """)
      == """
        Entered Fri 8 Jan.

        LABEL TONIGHT
          #1  puff pastry  1,000 g  made Sun 20 Dec  use by Fri 19 Feb  frozen
          #2  puree          500 g  made Sat 2 Jan   use by Sun 31 Jan  frozen

        MORNING LIST for Sat 9 Jan 2027

        SHORT
          Sat 9 Jan  millefeuille  only 0 of 4  no more puff pastry can be ready in time

        MAKE, in this order
          Nothing today.

        """

    expect run_command("night", input: "night 2027-01-09\nthawed #1\nserved 4 millefeuille\n")
      == refused(
        "line 3: that takes 280 g of puff pastry, but the usable tubs hold 0 g. Put a 'made', 'found' or 'weighed' line before it"
      )

    expect output_of("""
      night 2027-01-09
      thawed #1, on the bench
      served 4 millefeuille
      """)
      == """
        Entered Sat 9 Jan.

        LABEL TONIGHT
          #1  puff pastry  720 g  made Sun 20 Dec  use by Mon 11 Jan  thawed

        MORNING LIST for Sun 10 Jan 2027

        MAKE, in this order
          Nothing today.

        """

    expect output_of("""
      night 2027-01-10
      thawed #2, on the bench
      made 1 batch mousse
      served 2 mousse cup
      booked 2027-01-11 3 mousse cup
      """)
      == """
        Entered Sun 10 Jan.

        LABEL TONIGHT
          #3  mousse  200 g  made Sun 10 Jan  use by Tue 12 Jan  ready
          #2  puree   300 g  made Sat 2 Jan   use by Tue 12 Jan  thawed

        MORNING LIST for Mon 11 Jan 2027

        USE FIRST
          #1  puff pastry  720 g  use by today, 720 g to spare

        MAKE, in this order
          1. mousse, 1 batch (400 g): ready today, use by Tue 12 Jan
                200 g  puree from #2
                200 g  cream

        SET ASIDE FOR SERVICE
          3 mousse cup
                200 g  mousse from #3
                100 g  mousse from today's batch

        """

    expect run_command("night", input: "night 2027-01-11\nthawed #2, on the bench\n")
      == refused("line 2: #2 isn't frozen")
    expect run_command("night", input: "night 2027-01-11\nfroze #2\n")
      == refused("line 2: this puree has been frozen once already")
  })
}

test "the bench gives the use-by date that the fridge would" with scenarios {
  with_recipes(bench_recipes, () => {
    expect output_of("""
      night 2027-01-08
      found 500 g puree, made 2027-01-02, frozen 2027-01-02
      found 500 g puree, made 2027-01-02, frozen 2027-01-02
      found 500 g puree, made 2026-12-11, frozen 2026-12-11
      thawed #1
      thawed #2, on the bench
      thawed #3, on the bench
      """)
      == """
        Entered Fri 8 Jan.

        LABEL TONIGHT
          #3  puree  500 g  made Fri 11 Dec  use by Sat 9 Jan   thawed
          #1  puree  500 g  made Sat 2 Jan   use by Sun 10 Jan  ready Sun 10 Jan
          #2  puree  500 g  made Sat 2 Jan   use by Sun 10 Jan  thawed

        MORNING LIST for Sat 9 Jan 2027

        USE FIRST
          #3  puree  500 g  use by today, 500 g to spare

        MAKE, in this order
          Nothing today.

        """
  })
}

test "the bench saves a tub that would expire while it thawed in the fridge" with scenarios {
  with_recipes(bench_recipes, () => {
    expect output_of("""
      night 2027-01-08
      found 500 g puree, made 2027-01-02, frozen 2027-01-04
      thawed #1, on the bench
      made 1 batch mousse
      served 3 mousse cup
      """)
      == """
        Entered Fri 8 Jan.

        LABEL TONIGHT
          #2  mousse  100 g  made Fri 8 Jan  use by Fri 8 Jan  DISCARD
          #1  puree   300 g  made Sat 2 Jan  use by Fri 8 Jan  DISCARD

        MORNING LIST for Sat 9 Jan 2027

        DISCARD
          #1  puree   300 g  its last day was Fri 8 Jan
          #2  mousse  100 g  its last day was Fri 8 Jan

        MAKE, in this order
          Nothing today.

        """
  })
}

test "a tub from the bench is labeled as thawed even if its dates stay the same" with scenarios {
  with_recipes(bench_recipes, () => {
    expect output_of("night 2027-01-08\nmade 1 batch puree, use by 2027-01-10\nfroze #1")
      .contains("made Fri 8 Jan  use by Sun 10 Jan  DISCARD\n")
    expect run_command("night --more", input: "night 2027-01-08\nthawed #1, on the bench").stdout
      .contains("LABEL TONIGHT\n  #1  puree  500 g  made Fri 8 Jan  use by Sun 10 Jan  thawed\n")
    expect run_command("tubs").stdout.ends_with("use by Sun 10 Jan  thawed\n")
    expect not output_of("night 2027-01-09").contains("LABEL TONIGHT")
  })
}

test "an entry that books the same thing twice for a day is refused" with scenarios {
  with_freezer(() => {
    expect run_command("night", input: """
      night 2027-01-08
      booked 2027-01-10 80 covers
      booked 2027-01-10 2 tart
      booked 2027-01-11 0 covers
      booked 2027-01-10 4 covers
      """)
      == refused("line 5: this entry books covers for 2027-01-10 twice, so give one total")
    expect run_command("night", input: """
      night 2027-01-08
      booked 2027-01-10 6 tart
      booked 2027-01-10 2 millefeuille
      booked 2027-01-10 0 Tart
      """)
      == refused("line 4: this entry books tart for 2027-01-10 twice, so give one total")
    expect read_file("kitchen.json") is none

    expect output_of("""
      night 2027-01-08
      booked 2027-01-10 84 covers
      booked 2027-01-10 2 tart
      booked 2027-01-11 0 covers
      booked 2027-01-11 1 tart
      """)
      == """
        Entered Fri 8 Jan.

        MORNING LIST for Sat 9 Jan 2027

        MAKE, in this order
          1. sweet dough, 2 batches (1,600 g): ready Sun 10 Jan, use by Tue 12 Jan
                760 g  flour

        """
  })
}

test "a list can skip days, but only if nothing is booked on them" with scenarios {
  with_kitchen(() => {
    expect run_command("plan 2027-01-27").stdout
      .contains("USE FIRST\n  #1  praline  400 g  use by today, 400 g to spare\n")
    expect run_command("plan 2027-01-28").stdout
      .contains("DISCARD\n  #1  praline  400 g  its last day was Wed 27 Jan\n")
    expect run_command("plan 2027-01-07").exit_code == 1
    expect run_command("plan 9999-12-31").exit_code == 1

    expect run_command("night", input: "night 2027-01-08\nbooked 2027-01-12 9 covers").exit_code
      == 0
    expect run_command("plan 2027-01-12").exit_code == 0
    expect run_command("plan 2027-01-13")
      == refused("2027-01-12 has bookings, so enter that night first, or cancel them")
  })
}

// Runs a test's commands after Saturday's entry, in a kitchen that's shut on Sunday and Monday.
fn with_weekend_off(scene: fn(Text)) {
  with_freezer(() => {
    write_file("recipes.txt", "{freezer_recipes}\nUsual sunday closed\nusual monday closed")
    scene(output_of("night 2027-01-09\nmade 1 batch puff pastry\nmade 1 batch pastry cream"))
  })
}

test "tomorrow is the next open day" with scenarios {
  with_weekend_off(output => {
    tubs: List<Text> = [
      "#2 pastry cream 500 g made Sat 9 Jan use by Sun 10 Jan DISCARD",
      "#1 puff pastry 1,000 g made Sat 9 Jan use by Wed 13 Jan ready",
    ]
    expect plain_lines(output)[2..4] == tubs
    expect plain_lines(output)[4] == "MORNING LIST for Tue 12 Jan 2027"
    expect output.ends_with(run_command("plan").stdout)
    expect run_command("sheet").stdout.starts_with("night 2027-01-12\n")
    expect plain_lines(run_command("tubs").stdout)[0] == "2 tubs on the morning of Tue 12 Jan"
    expect plain_lines(run_command("tubs").stdout)[1..] == tubs
  })
}

test "a closed day has no list, and may have an entry but needs none" with scenarios {
  with_weekend_off(_ => {
    expect run_command("{each("plan", "sheet")} 2027-01-11")
      == refused("2027-01-11 is closed, so it has no list")
    if each(false, true) {
      expect output_of("night 2027-01-10\ntossed #2").contains("MORNING LIST for Tue 12 Jan")
    }

    expect output_of("night 2027-01-12").contains("MORNING LIST for Wed 13 Jan")
  })
}

test "what expires before the next open day is used first" with scenarios {
  with_weekend_off(_ => {
    entry = "night 2027-01-15\ntossed #1\ntossed #2\n"
      + "found 1 kg puff pastry, made 2027-01-14\nfound 50 g praline, made 2026-12-30"
    expect output_of(entry)
      .contains("USE FIRST\n  #3  puff pastry  1,000 g  use by Mon 18 Jan, 1,000 g to spare\n\n")
  })
}

test "'tubs' needs only the usual lines of recipes.txt to be right" with scenarios {
  with_weekend_off(_ => {
    before = run_command("tubs")
    write_file("recipes.txt", "recipe\nusual sunday closed\n\u{7}\n  usual monday closed")
    expect run_command("tubs") == before
    write_file("recipes.txt", "recipe\nusual sunday shut")
    expect run_command("tubs") == refused("recipes.txt: line 2: expected '40 covers' or 'closed'")
  })
}

const usual_recipes = """
  pantry flour, milk, sugar

  usual monday closed
  usual tuesday 20 covers
  usual Saturday 40 covers

  recipe sweet dough
    batch 500 g
    rests overnight
    keeps 4 days
    freezes 30 days
    thaws overnight
    300 g flour

  recipe pastry cream
    batch 500 g
    keeps 2 days
    400 g milk

  recipe jelly
    batch 400 g
    rests overnight
    keeps 2 days
    100 g sugar

  dessert tart
    sells 25%
    50 g sweet dough
    50 g pastry cream

  dessert trifle
    100 g jelly
  """

test "a usual week is planned, listed and kept to" with scenarios {
  with_recipes(usual_recipes, () => {
    expect output_of("""
      night 2027-01-09
      found 100 g sweet dough, made 2027-01-08
      booked 2027-01-12 8 covers
      booked 2027-01-16 48 covers
      booked 2027-01-16 2 tart
      expect 2027-01-26 closed
      expect 2027-02-15 30 covers
      booked 2027-02-15 3 trifle
      booked 2027-02-15 1 tart
      booked 2027-02-17 0 covers
      """)
      == """
        Entered Sat 9 Jan.

        LABEL TONIGHT
          #1  sweet dough  100 g  made Fri 8 Jan  use by Mon 11 Jan  ready

        MORNING LIST for Sun 10 Jan 2027

        USE FIRST
          #1  sweet dough  100 g  use by Mon 11 Jan, 100 g to spare

        MAKE, in this order
          1. sweet dough, 1 batch (500 g): ready Mon 11 Jan, use by Wed 13 Jan
                300 g  flour

        COMING UP
          Tue 12 Jan  make 500 g pastry cream
          Fri 15 Jan  make 1,000 g sweet dough
          Sat 16 Jan  make 1,000 g pastry cream

        """

    expect run_command("week").stdout == """
      WEEK from Sun 10 Jan 2027
        Sun 10 Jan  0 covers (0 booked)
        Mon 11 Jan  closed
        Tue 12 Jan  20 covers (8 booked)
        Wed 13 Jan  0 covers (0 booked)
        Thu 14 Jan  0 covers (0 booked)
        Fri 15 Jan  0 covers (0 booked)
        Sat 16 Jan  48 covers (48 booked), plus 2 tart
        Tue 26 Jan  closed
        Mon 15 Feb  30 covers (0 booked), plus 1 tart, 3 trifle

      """

    expect run_command(
      "night",
      input: "night 2027-01-10\nmade 1 batch sweet dough\nbooked 2027-01-18 6 tart\n",
    ) == refused("line 3: 2027-01-18 is closed. To open it, put 'expect 2027-01-18 0 covers' first")
    expect output_of("""
      night 2027-01-10
      made 1 batch sweet dough
      """)
      == """
        Entered Sun 10 Jan.

        LABEL TONIGHT
          #2  sweet dough  500 g  made Sun 10 Jan  use by Wed 13 Jan  ready

        MORNING LIST for Tue 12 Jan 2027

        DISCARD
          #1  sweet dough  100 g  its last day was Mon 11 Jan

        MAKE, in this order
          1. pastry cream, 1 batch (500 g): ready today, use by Wed 13 Jan
                400 g  milk

        SET ASIDE FOR SERVICE
          5 tart
                250 g  sweet dough from #2
                250 g  pastry cream from today's batch

        COMING UP
          Fri 15 Jan  make 1,000 g sweet dough
          Sat 16 Jan  make 1,000 g pastry cream
          Sun 17 Jan  make 500 g sweet dough

        """
  })
}

test "a later booking comes before the usual trade, whose night can't be skipped" with scenarios {
  recipes = """
    pantry flour

    usual saturday 40 covers

    recipe puff pastry
      batch 1 kg
      rests 2 nights
      keeps 5 days
      500 g flour

    dessert millefeuille
      sells 10%
      60 g puff pastry
    """
  with_recipes(recipes, () => {
    expect output_of("""
      night 2027-01-08
      found 300 g puff pastry, made 2027-01-06
      booked 2027-01-10 3 millefeuille
      """)
      == """
        Entered Fri 8 Jan.

        LABEL TONIGHT
          #1  puff pastry  300 g  made Wed 6 Jan  use by Sun 10 Jan  ready

        MORNING LIST for Sat 9 Jan 2027

        SHORT
          Sat 9 Jan  millefeuille  only 2 of 4 (0 booked)  no more puff pastry can be ready in time

        MAKE, in this order
          Nothing today.

        SET ASIDE FOR SERVICE
          2 millefeuille
                120 g  puff pastry from #1

        COMING UP
          Thu 14 Jan  make 1,000 g puff pastry

        """

    expect run_command("night", input: "night 2027-01-10\nserved 3 millefeuille\n")
      == refused("line 1: 2027-01-09 has guests expected, so enter that night first")
  })
}

test "a tub is thawed before a closure, and what wouldn't last through it is short" with scenarios {
  with_recipes(usual_recipes, () => {
    expect output_of("""
      night 2027-01-08
      found 500 g sweet dough, made 2027-01-01, frozen 2027-01-02
      found 500 g sweet dough, made 2027-01-01, frozen 2027-01-01
      expect 2027-01-09 0 covers
      expect 2027-01-10 closed
      booked 2027-01-12 4 trifle
      """)
      == """
        Entered Fri 8 Jan.

        LABEL TONIGHT
          #2  sweet dough  500 g  made Fri 1 Jan  use by Sat 30 Jan  frozen
          #1  sweet dough  500 g  made Fri 1 Jan  use by Sun 31 Jan  frozen

        MORNING LIST for Sat 9 Jan 2027

        SHORT
          Tue 12 Jan  trifle  only 0 of 4  no more jelly can be ready in time

        THAW
          #2  sweet dough  500 g  ready Mon 11 Jan, use by Tue 12 Jan

        MAKE, in this order
          Nothing today.

        COMING UP
          Tue 12 Jan  make 500 g pastry cream
          Fri 15 Jan  thaw #1 sweet dough

        """
  })
}

test "work is done before a closure that's longer than the list's week" with scenarios {
  recipes = """
    pantry oranges

    usual wednesday 20 covers

    recipe candied peel
      batch 200 g
      rests 2 nights
      keeps 21 days
      150 g oranges

    dessert cassata
      sells 50%
      10 g candied peel
    """
  with_recipes(recipes, () => {
    expect output_of("night 2027-01-08\n{closed(10, 19)}") == """
      Entered Fri 8 Jan.

      MORNING LIST for Sat 9 Jan 2027

      MAKE, in this order
        1. candied peel, 1 batch (200 g): ready Mon 11 Jan, use by Fri 29 Jan
              150 g  oranges

      """
  })
}

test "the small tub is thawed for two portions, and the big one kept for a party" with scenarios {
  with_recipes(example_recipes, () => {
    expect output_of("""
      night 2027-01-08
      found 1 kg puff pastry, made 2026-12-20, frozen 2026-12-22
      found 200 g puff pastry, made 2026-12-28, frozen 2026-12-30
      expect 2027-01-18 closed
      expect 2027-01-19 closed
      expect 2027-01-20 closed
      booked 2027-01-10 2 millefeuille
      booked 2027-01-22 14 millefeuille
      """)
      == """
        Entered Fri 8 Jan.

        LABEL TONIGHT
          #1  puff pastry  1,000 g  made Sun 20 Dec  use by Fri 19 Feb  frozen
          #2  puff pastry    200 g  made Mon 28 Dec  use by Sat 27 Feb  frozen

        MORNING LIST for Sat 9 Jan 2027

        THAW
          #2  puff pastry  200 g  ready Sun 10 Jan, use by Mon 11 Jan

        MAKE, in this order
          Nothing today.

        COMING UP
          Sun 10 Jan  make 400 g praline
                      make 500 g pastry cream
                      make 400 g praline diplomat
                      make 300 g chocolate sauce

        """
  })
}

test "the big tub goes to an earlier day that needs it" with scenarios {
  with_recipes(example_recipes, () => {
    expect output_of("""
      night 2027-01-08
      found 1 kg puff pastry, made 2026-12-20, frozen 2026-12-22
      found 200 g puff pastry, made 2026-12-28, frozen 2026-12-30
      expect 2027-01-18 closed
      expect 2027-01-19 closed
      expect 2027-01-20 closed
      booked 2027-01-10 3 millefeuille
      booked 2027-01-22 14 millefeuille
      """)
      == """
        Entered Fri 8 Jan.

        LABEL TONIGHT
          #1  puff pastry  1,000 g  made Sun 20 Dec  use by Fri 19 Feb  frozen
          #2  puff pastry    200 g  made Mon 28 Dec  use by Sat 27 Feb  frozen

        MORNING LIST for Sat 9 Jan 2027

        SHORT
          Fri 22 Jan  millefeuille  only 2 of 14  no more puff pastry can be ready in time

        THAW
          #1  puff pastry  1,000 g  ready Sun 10 Jan, use by Mon 11 Jan

        MAKE, in this order
          Nothing today.

        COMING UP
          Sun 10 Jan  make 400 g praline
                      make 500 g pastry cream
                      make 400 g praline diplomat
                      make 300 g chocolate sauce

        """
  })
}

test "a cream that inherits is made early, with its gateau, before the cherries expire"
    with scenarios {
  with_recipes(cherry_recipes, () => {
    expect output_of("""
      night 2027-01-08
      found 500 g cherries, made 2027-01-04
      booked 2027-01-12 12 slice
      """)
      == """
        Entered Fri 8 Jan.

        LABEL TONIGHT
          #1  cherries  500 g  made Mon 4 Jan  use by Sun 10 Jan  ready

        MORNING LIST for Sat 9 Jan 2027

        MAKE, in this order
          Nothing today.

        COMING UP
          Sun 10 Jan  make 500 g cream
                      make 1,000 g gateau

        """
  })
}

test "praline that the plates need isn't used up on more buttercream" with scenarios {
  recipes = """
    recipe praline
      batch 400 g
      rests 2 nights
      keeps 21 days
    recipe buttercream
      batch 400 g
      keeps 2 days
      200 g praline
    recipe gateau
      batch 1 kg
      keeps 3 days
      400 g buttercream
    dessert slice
      80 g gateau
      15 g praline
    """
  with_recipes(recipes, () => {
    expect output_of("""
      night 2027-01-08
      found 200 g praline, made 2027-01-02
      found 400 g buttercream, made 2027-01-08
      booked 2027-01-10 12 slice
      """)
      == """
        Entered Fri 8 Jan.

        LABEL TONIGHT
          #2  buttercream  400 g  made Fri 8 Jan  use by Sat 9 Jan   ready
          #1  praline      200 g  made Sat 2 Jan  use by Fri 22 Jan  ready

        MORNING LIST for Sat 9 Jan 2027

        USE FIRST
          #2  buttercream  400 g  use by today, all spoken for

        MAKE, in this order
          1. gateau, 1 batch (1,000 g): ready today, use by Mon 11 Jan
                400 g  buttercream from #2

        """
  })
}

test "the gateau is all made while there's sponge and buttercream for it" with scenarios {
  recipes = """
    recipe custard
      batch 200 g
      rests overnight
      keeps 2 days
    recipe sponge
      batch 2 kg
      rests 2 nights
      keeps 3 days
    recipe praline
      batch 2 kg
      rests 2 nights
      keeps 21 days
    recipe buttercream
      batch 300 g
      keeps 3 days
      150 g custard
      150 g praline
    recipe gateau
      batch 300 g
      keeps 3 days
      150 g sponge
      240 g buttercream
    dessert slice
      80 g gateau
      10 g praline
    usual wednesday closed
    """
  with_recipes(recipes, () => {
    expect output_of("""
      night 2027-01-26
      found 200 g praline, made 2027-01-24
      found 2 kg praline, made 2027-01-26
      found 4 kg sponge, made 2027-01-26
      found 3600 g buttercream, made 2027-01-26
      booked 2027-01-29 51 slice
      """)
      == """
        Entered Tue 26 Jan.

        LABEL TONIGHT
          #4  buttercream  3,600 g  made Tue 26 Jan  use by Thu 28 Jan  ready
          #1  praline        200 g  made Sun 24 Jan  use by Sat 13 Feb  ready
          #2  praline      2,000 g  made Tue 26 Jan  use by Mon 15 Feb  ready
          #3  sponge       4,000 g  made Tue 26 Jan  use by Thu 28 Jan  ready

        MORNING LIST for Thu 28 Jan 2027

        USE FIRST
          #3  sponge       4,000 g  use by today, 1,900 g to spare
          #4  buttercream  3,600 g  use by today, 240 g to spare
          #1  praline        200 g  use by Sat 13 Feb, all spoken for

        MAKE, in this order
          1. gateau, 14 batches (4,200 g): ready today, use by Sat 30 Jan
              2,100 g  sponge from #3
              3,360 g  buttercream from #4

        """
  })
}

test "shells are baked from the fridge on one day, and from the freezer on the next"
    with scenarios {
  with_recipes(Tarts {}.recipes(), () => {
    expect output_of("""
      night 2027-01-08
      found 300 g dough, made 2027-01-05
      found 300 g dough, made 2027-01-01, frozen 2027-01-03
      booked 2027-01-10 20 tart
      """)
      == """
        Entered Fri 8 Jan.

        LABEL TONIGHT
          #1  dough  300 g  made Tue 5 Jan  use by Sat 9 Jan  ready
          #2  dough  300 g  made Fri 1 Jan  use by Mon 1 Feb  frozen

        MORNING LIST for Sat 9 Jan 2027

        THAW
          #2  dough  300 g  ready Sun 10 Jan, use by Mon 11 Jan

        USE FIRST
          #1  dough  300 g  use by today, 100 g to spare

        MAKE, in this order
          1. shells, 1 batch (200 g): ready today, use by Mon 11 Jan
                200 g  dough from #1

        COMING UP
          Sun 10 Jan  make 200 g shells

        """
  })
}

test "a booking that's too large still gets all that both tubs can give" with scenarios {
  with_recipes(Tarts {}.recipes(), () => {
    expect output_of("""
      night 2027-01-08
      found 300 g dough, made 2027-01-05
      found 300 g dough, made 2027-01-01, frozen 2027-01-03
      booked 2027-01-10 25 tart
      """)
      == """
        Entered Fri 8 Jan.

        LABEL TONIGHT
          #1  dough  300 g  made Tue 5 Jan  use by Sat 9 Jan  ready
          #2  dough  300 g  made Fri 1 Jan  use by Mon 1 Feb  frozen

        MORNING LIST for Sat 9 Jan 2027

        SHORT
          Sun 10 Jan  tart  only 20 of 25  no more dough can be ready in time

        THAW
          #2  dough  300 g  ready Sun 10 Jan, use by Mon 11 Jan

        USE FIRST
          #1  dough  300 g  use by today, 100 g to spare

        MAKE, in this order
          1. shells, 1 batch (200 g): ready today, use by Mon 11 Jan
                200 g  dough from #1

        COMING UP
          Sun 10 Jan  make 200 g shells

        """
  })
}

test "both tubs are shared between a booking and the walk-ins" with scenarios {
  with_recipes(Tarts { more: "sells 25%" }.recipes(), () => {
    expect output_of("""
      night 2027-01-08
      found 300 g dough, made 2027-01-05
      found 300 g dough, made 2027-01-01, frozen 2027-01-03
      expect 2027-01-10 100 covers
      booked 2027-01-10 5 tart
      """)
      == """
        Entered Fri 8 Jan.

        LABEL TONIGHT
          #1  dough  300 g  made Tue 5 Jan  use by Sat 9 Jan  ready
          #2  dough  300 g  made Fri 1 Jan  use by Mon 1 Feb  frozen

        MORNING LIST for Sat 9 Jan 2027

        SHORT
          Sun 10 Jan  tart  only 20 of 30 (5 booked)  no more dough can be ready in time

        THAW
          #2  dough  300 g  ready Sun 10 Jan, use by Mon 11 Jan

        USE FIRST
          #1  dough  300 g  use by today, 100 g to spare

        MAKE, in this order
          1. shells, 1 batch (200 g): ready today, use by Mon 11 Jan
                200 g  dough from #1

        COMING UP
          Sun 10 Jan  make 200 g shells

        """
  })
}

test "an entry with a mistake in it changes nothing" with scenarios {
  with_kitchen(() => {
    before = read_file("kitchen.json")
    expect run_command("night", input: "night 2027-01-08\nmade 1 batch praline\nmade 1 kg fudge")
      == refused("line 3: there's no recipe for 'fudge'")
    expect run_command("night", input: [255]) == refused("the entry isn't UTF-8 text")
    expect run_command("night missing").exit_code == 2
    expect read_file("kitchen.json") == before
  })
}

test "a night isn't entered twice by accident" with scenarios {
  with_kitchen(() => {
    expect run_command("night friday").exit_code == 0
    expect run_command("night friday")
      == refused("line 1: 2027-01-08 has been entered already. Add to it with --more, or undo it")
    expect run_command("night extra --more").exit_code == 0
    expect run_command("tubs").stdout.starts_with("3 tubs")
  })
}

test "entries can be taken back, even one with the wrong year" with scenarios {
  with_kitchen(() => {
    before = run_command("tubs")
    expect run_command("night", input: "night 2072-01-08").exit_code == 0
    expect run_command("undo") == CommandResult { stdout: "Took back an entry for Fri 8 Jan.\n" }
    expect run_command("tubs") == before
    expect run_command("undo").exit_code == 0
    expect run_command(each("tubs", "undo")) == refused("no night has been entered here yet")
  })
}

test "'week' changes nothing, and 'undo' takes back an 'expect'" with scenarios {
  with_kitchen(() => {
    saved = read_file("kitchen.json")
    before = run_command("week").stdout
    expect before.contains("  Sat 9 Jan   0 covers (0 booked)\n")
    expect read_file("kitchen.json") == saved

    entry = "night 2027-01-07\nexpect 2027-01-09 closed"
    expect run_command("night --more", input: entry).exit_code == 0
    expect run_command("week").stdout.contains("  Sat 9 Jan   closed\n")
    expect run_command("undo").exit_code == 0
    expect run_command("week").stdout == before
  })
}

test "seven entries can be taken back" with scenarios {
  with_kitchen(() => {
    for _ in 0..8 { expect run_command("night extra --more").exit_code == 0 }
    for _ in 0..7 { expect run_command("undo").exit_code == 0 }
    expect run_command("undo") == refused("only the last 7 entries can be undone")
    expect run_command("tubs").stdout.starts_with("2 tubs")
  })
}

test "a damaged file is reported, and not overwritten" with scenarios {
  with_kitchen(() => {
    write_file("kitchen.json", "[")
    expect run_command("night friday").stderr.starts_with("pastry: kitchen.json can't be read")
    expect read_file("kitchen.json") == "["
  })
}

test "a file with impossible values is reported" with scenarios {
  (sound, broken) = each(
    (`"made":20825`, `"made":7483647`),
    (`"use_by":20845,"own_date":20845`, `"use_by":9225807,"own_date":9225807`),
    (`"own_date":20845`, `"own_date":9225807,"inherited":20845`),
    (`"own_date":20845`, `"own_date":20845,"inherited":9225807`),
    (`"night":20825`, `"night":-9999999`),
    (`"last_number":1`, `"last_number":0`),
    (`"fresh"`, `{"frozen":{"wait":-1,"life":0}}`),
    (`"fresh"`, `{"frozen":{"wait":1,"life":-2}}`),
    (`"fresh"`, `{"frozen":{"wait":1,"life":0,"rest":-1}}`),
    (`"fresh"`, `{"frozen":{"wait":1,"life":0,"rest":2}}`),
  )
  with_kitchen(() => {
    saved = read_file("kitchen.json") else panic("Thursday was entered")
    write_file("kitchen.json", saved.replace(sound, broken))
    expect run_command("tubs")
      == refused("kitchen.json can't be read: it has an impossible date or tub number")
  })
}

test "a file whose label isn't the earlier of a tub's dates is reported" with scenarios {
  with_kitchen(() => {
    saved = read_file("kitchen.json") else panic("Thursday was entered")
    write_file("kitchen.json", saved.replace(`"use_by":20845`, `"use_by":20846`))
    expect run_command("tubs").stderr.starts_with("pastry: kitchen.json can't be read")
  })
}

// This was saved on 1 January, when a tub had one date. #4 was made with a `use by` of the 20th.
const one_date_file = `{"kitchen":{"night":20819,"last_number":5,"tubs":[`
  + `{"number":2,"name":"praline mousse","grams":400.0,"made":20819,"ready":20819,`
  + `"use_by":20821,"is_date_inherited":true,"state":"fresh"},`
  + `{"number":3,"name":"sweet dough","grams":800.0,"made":20819,"ready":20820,`
  + `"use_by":20822,"is_date_inherited":false,"state":"fresh"},`
  + `{"number":4,"name":"sweet dough","grams":800.0,"made":20819,"ready":20820,`
  + `"use_by":20822,"is_date_inherited":true,"state":"fresh"},`
  + `{"number":5,"name":"puff pastry","grams":1000.0,"made":20819,"ready":20821,`
  + `"use_by":20878,"is_date_inherited":false,"state":{"frozen":{"wait":3,"life":2}}}`
  + `]},"earlier":[null]}`

test "tubs saved with one date keep their labels, and those that inherit never outlast them"
    with scenarios {
  with_freezer(() => {
    write_file("kitchen.json", one_date_file)
    before = run_command("tubs").stdout
    expect plain_lines(before)[1..] == [
      "#2 praline mousse 400 g made Fri 1 Jan use by Sun 3 Jan ready",
      "#5 puff pastry 1,000 g made Fri 1 Jan use by Mon 1 Mar frozen",
      "#3 sweet dough 800 g made Fri 1 Jan use by Mon 4 Jan ready",
      "#4 sweet dough 800 g made Fri 1 Jan use by Mon 4 Jan ready",
    ]

    _ = output_of("night 2027-01-02\nfroze #2\nfroze #3\nfroze #4\nthawed #5")
    expect plain_lines(run_command("tubs").stdout)[1..] == [
      "#2 praline mousse 400 g made Fri 1 Jan use by Sun 3 Jan DISCARD",
      "#5 puff pastry 1,000 g made Fri 1 Jan use by Thu 7 Jan ready Tue 5 Jan",
      "#4 sweet dough 800 g made Fri 1 Jan use by Mon 4 Jan frozen",
      "#3 sweet dough 800 g made Fri 1 Jan use by Sun 31 Jan frozen",
    ]

    expect run_command("undo").exit_code == 0
    expect run_command("tubs").stdout == before
  })
}

// This was saved before the bench. #1 had rested when it was frozen, and #2 had a night to go.
const file_before_the_bench = `{"kitchen":{"night":20826,"last_number":2,"tubs":[`
  + `{"number":1,"name":"puff pastry","grams":1000.0,"made":20807,"ready":20809,"use_by":20868,`
  + `"own_date":20868,"is_traced":false,"state":{"frozen":{"wait":1,"life":1}},"stet_version":2},`
  + `{"number":2,"name":"puff pastry","grams":1000.0,"made":20807,"ready":20809,"use_by":20867,`
  + `"own_date":20867,"is_traced":false,"state":{"frozen":{"wait":2,"life":1}},"stet_version":2}`
  + `]},"earlier":[null]}`

test "tubs that were frozen in an older file can go on the bench" with scenarios {
  with_freezer(() => {
    write_file("kitchen.json", file_before_the_bench)
    entry = "night 2027-01-09\nthawed #1, on the bench\nthawed #2, on the bench\n"
    expect run_command("night", input: "{entry}served 1 millefeuille, from #2")
      == refused("line 4: #2 is frozen, resting or expired")
    expect plain_lines(output_of("{entry}served 4 millefeuille"))[2..4] == [
      "#1 puff pastry 720 g made Sun 20 Dec use by Mon 11 Jan thawed",
      "#2 puff pastry 1,000 g made Sun 20 Dec use by Tue 12 Jan thawed",
    ]

    write_file("kitchen.json", one_date_file)
    expect plain_lines(output_of("night 2027-01-02\nthawed #5, on the bench"))[2]
      == "#5 puff pastry 1,000 g made Fri 1 Jan use by Thu 7 Jan ready Mon 4 Jan"
  })
}

table Concurrent | arguments: Str {
  night          | "night friday"
  more           | "night extra --more"
  undo           | "undo"
  tubs           | "tubs"
}

test "two commands at once act as if one ran after the other" (
  first: Concurrent,
  second: Concurrent,
) with scenarios {
  with_kitchen(() => check_concurrent(first.arguments, second.arguments, reads: ["tubs"]))
}

test "whatever fails, the kitchen is the old one or the new one" with scenarios {
  command = each("night friday", "undo")
  with_kitchen(() => check_all_or_nothing(command, reads: ["tubs"]))
}

test "a reader that goes away ends the tool with 141" with scenarios {
  with_kitchen(() => {
    process = start_command("tubs")
    process.close_output()
    expect process.wait_for_exit(1m) == 141
  })
}

// Overwrites one byte of a text, or cuts the text there.
fn damaged(text: Str, position: u16, byte: u8?) -> Text {
  var bytes = copy text.bytes
  at = Int(position) % bytes.size
  if byte is some(new) { bytes[at] = new } else { bytes.truncate(at) }
  bytes.utf8_lossy()
}

test "a damaged book or entry gives a list or a message, and no panic" (position: u16, byte: u8?) {
  (recipes, entry) = each(
    (damaged(example_recipes, position, byte), "{example_friday}"),
    ("{example_recipes}", damaged(example_friday, position, byte)),
  )
  output = {
    book = book_file.parse(recipes)
    kitchen = night.enter(none, book, entry)
    morning.list(book, planner.look_ahead(book, kitchen, kitchen.night + 1))
  } catch mistake {
    mistake.message
  }

  expect not output.is_empty()
}

// What's written on each tub, by its number: when it was made, is ready and expires, and whether it
// has been on the bench.
type Written = Map<Int, (Day, Day, Day, Bool)>

// A tub in the freezer keeps the ready date that it had.
fn rewrite(edit written: Written, ledger: Ledger) {
  for jar in ledger.jars {
    ready = if jar.history is :frozen {
      written.get(jar.number)?.1 else 0
    } else {
      ledger.today + jar.nights_to_wait
    }

    written[jar.number] = (jar.made, ready, jar.last_day(ledger.today), jar.was_on_bench)
  }
}

fn tub_lines(jars: [Jar], morning: Day) -> List<Text> {
  jars.sorted_by(jar => (jar.name[..], jar.last_day(morning))).map(jar => {
    condition: Text = match jar.history {
      _ if jar.is_rubbish(morning) => "DISCARD"
      :frozen => "frozen"
      _ if jar.nights_to_wait > 0 => "ready {day_text(morning + jar.nights_to_wait)}"
      :thawed => "thawed"
      :never_frozen => "ready"
    }

    "{described(jar)} made {day_text(jar.made)} use by {day_text(jar.last_day(morning))} {condition}"
  })
}

// Enters a night of random lines by the command, after trying it with one that has to be refused.
// Returns what it printed.
fn enter_random_night(edit station: Station, edit written: Written, edit rng: random.Rng) -> Text {
  station.next_night()
  var entry = station.heading(), accepted = List<Entry>(), was_refused = false
  for _ in 0..16 {
    drawn = random_kitchen.new_entry(station, station.ledger.today, edit rng)
    typed = "{entry}{typed_line(drawn)}\n"
    is_repeat = accepted.any(earlier => books_the_same(earlier, drawn))
    if not is_repeat and station.enter(drawn) {
      entry = typed
      accepted.push(drawn)
      rewrite(edit written, station.ledger)
    } else if is_repeat or (not was_refused and rng.chance(0.2)) {
      was_refused = true
      saved = read_file("kitchen.json")
      refusal = run_command("night", input: typed)
      expect refusal.exit_code == 1 and read_file("kitchen.json") == saved
      expect refusal.stderr.starts_with("pastry: line {typed.lines().size}: ")
    }
  }

  run_command("night", input: entry).stdout
}

test "random nights are saved whole, and print the labels and tubs that the ledger has"
    with scenarios {
  var rng = random.new(each(0..25))
  book = random_kitchen.new_book(edit rng)
  scenarios.run(
    main,
    autostart: false,
    files: [("recipes.txt", random_kitchen.book_text(book))],
    () => {
      var station = Station(book, january(0)), written: Written = Map()
      for _ in 0..8 {
        before = copy written
        output = enter_random_night(edit station, edit written, edit rng)
        var ledger = copy station.ledger
        ledger.pass_night()

        // This kitchen has never been saved, and agrees with the ledger.
        outlook = planner.look_ahead(book, station.kitchen, ledger.today)
        list = morning.list(book, outlook)
        expect run_command("plan").stdout == list
        expect run_command("sheet").stdout == sheet.draft(book, outlook)

        changed = ledger.jars.filter(jar => before.get(jar.number) != written.get(jar.number))
        var expected: List<Text> = ["Entered {day_text(ledger.today - 1)}."]
        if not changed.is_empty() { expected.push("LABEL TONIGHT") }
        expect plain_lines(output)
          == expected + tub_lines(changed, ledger.today) + plain_lines(list)
        expect plain_lines(run_command("tubs").stdout)[1..] == tub_lines(ledger.jars, ledger.today)
      }
    },
  )
}
