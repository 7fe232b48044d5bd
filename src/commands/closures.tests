// The usual week, and the days that are closed or skipped.
import server/scenarios { run_command, write_file }
import ../books { freezer_recipes }
import ../helpers { closed, plain_lines }
import ../main { output_of, refused, with_freezer, with_kitchen, with_recipes }

const usual_recipes = """
  pantry flour, milk, sugar

  usual monday closed
  usual tuesday 20 covers
  usual Saturday 40 covers

  recipe sweet dough
    batch 500 g
    rests overnight
    keeps 4 days
    freezes 30 days
    thaws overnight
    300 g flour

  recipe pastry cream
    batch 500 g
    keeps 2 days
    400 g milk

  recipe jelly
    batch 400 g
    rests overnight
    keeps 2 days
    100 g sugar

  dessert tart
    sells 25%
    50 g sweet dough
    50 g pastry cream

  dessert trifle
    100 g jelly
  """

// Runs a test's commands after Saturday's entry, in a kitchen that's shut on Sunday and Monday.
fn with_weekend_off(scene: fn(Text)) {
  with_freezer(() => {
    write_file("recipes.txt", "{freezer_recipes}\nUsual sunday closed\nusual monday closed")
    scene(output_of("night 2027-01-09\nmade 1 batch puff pastry\nmade 1 batch pastry cream"))
  })
}

test "a list can skip days, but only if nothing is booked on them" with scenarios {
  with_kitchen(() => {
    expect run_command("plan 2027-01-27").stdout
      .contains("USE FIRST\n  #1  praline  400 g  use by today, 400 g to spare\n")
    expect run_command("plan 2027-01-28").stdout
      .contains("DISCARD\n  #1  praline  400 g  its last day was Wed 27 Jan\n")
    expect run_command("plan 2027-01-07").exit_code == 1
    expect run_command("plan 9999-12-31").exit_code == 1

    expect run_command("night", input: "night 2027-01-08\nbooked 2027-01-12 9 covers").exit_code
      == 0
    expect run_command("plan 2027-01-12").exit_code == 0
    expect run_command("plan 2027-01-13")
      == refused("2027-01-12 has bookings, so enter that night first, or cancel them")
  })
}

test "tomorrow is the next open day" with scenarios {
  with_weekend_off(output => {
    tubs: List<Text> = [
      "#2 pastry cream 500 g made Sat 9 Jan use by Sun 10 Jan DISCARD",
      "#1 puff pastry 1,000 g made Sat 9 Jan use by Wed 13 Jan ready",
    ]
    expect plain_lines(output)[2..4] == tubs
    expect plain_lines(output)[4] == "MORNING LIST for Tue 12 Jan 2027"
    expect output.ends_with(run_command("plan").stdout)
    expect run_command("sheet").stdout.starts_with("night 2027-01-12\n")
    expect plain_lines(run_command("tubs").stdout)[0] == "2 tubs on the morning of Tue 12 Jan"
    expect plain_lines(run_command("tubs").stdout)[1..] == tubs
  })
}

test "a closed day has no list, and may have an entry but needs none" with scenarios {
  with_weekend_off(_ => {
    expect run_command("{each("plan", "sheet")} 2027-01-11")
      == refused("2027-01-11 is closed, so it has no list")
    if each(false, true) {
      expect output_of("night 2027-01-10\ntossed #2").contains("MORNING LIST for Tue 12 Jan")
    }

    expect output_of("night 2027-01-12").contains("MORNING LIST for Wed 13 Jan")
  })
}

test "what expires before the next open day is used first" with scenarios {
  with_weekend_off(_ => {
    entry = "night 2027-01-15\ntossed #1\ntossed #2\n"
      + "found 1 kg puff pastry, made 2027-01-14\nfound 50 g praline, made 2026-12-30"
    expect output_of(entry)
      .contains("USE FIRST\n  #3  puff pastry  1,000 g  use by Mon 18 Jan, 1,000 g to spare\n\n")
  })
}

test "'tubs' needs only the usual lines of recipes.txt to be right" with scenarios {
  with_weekend_off(_ => {
    before = run_command("tubs")
    write_file("recipes.txt", "recipe\nusual sunday closed\n\u{7}\n  usual monday closed")
    expect run_command("tubs") == before
    write_file("recipes.txt", "recipe\nusual sunday shut")
    expect run_command("tubs") == refused("recipes.txt: line 2: expected '40 covers' or 'closed'")
  })
}

test "a usual week is planned, listed and kept to" with scenarios {
  with_recipes(usual_recipes, () => {
    expect output_of("""
      night 2027-01-09
      found 100 g sweet dough, made 2027-01-08
      booked 2027-01-12 8 covers
      booked 2027-01-16 48 covers
      booked 2027-01-16 2 tart
      expect 2027-01-26 closed
      expect 2027-02-15 30 covers
      booked 2027-02-15 3 trifle
      booked 2027-02-15 1 tart
      booked 2027-02-17 0 covers
      """)
      == """
        Entered Sat 9 Jan.

        LABEL TONIGHT
          #1  sweet dough  100 g  made Fri 8 Jan  use by Mon 11 Jan  ready

        MORNING LIST for Sun 10 Jan 2027

        USE FIRST
          #1  sweet dough  100 g  use by Mon 11 Jan, 100 g to spare

        MAKE, in this order
          1. sweet dough, 1 batch (500 g): ready Mon 11 Jan, use by Wed 13 Jan
                300 g  flour

        COMING UP
          Tue 12 Jan  make 500 g pastry cream
          Fri 15 Jan  make 1,000 g sweet dough
          Sat 16 Jan  make 1,000 g pastry cream

        """

    expect run_command("week").stdout == """
      WEEK from Sun 10 Jan 2027
        Sun 10 Jan  0 covers (0 booked)
        Mon 11 Jan  closed
        Tue 12 Jan  20 covers (8 booked)
        Wed 13 Jan  0 covers (0 booked)
        Thu 14 Jan  0 covers (0 booked)
        Fri 15 Jan  0 covers (0 booked)
        Sat 16 Jan  48 covers (48 booked), plus 2 tart
        Tue 26 Jan  closed
        Mon 15 Feb  30 covers (0 booked), plus 1 tart, 3 trifle

      """

    expect run_command(
      "night",
      input: "night 2027-01-10\nmade 1 batch sweet dough\nbooked 2027-01-18 6 tart\n",
    ) == refused("line 3: 2027-01-18 is closed. To open it, put 'expect 2027-01-18 0 covers' first")
    expect output_of("""
      night 2027-01-10
      made 1 batch sweet dough
      """)
      == """
        Entered Sun 10 Jan.

        LABEL TONIGHT
          #2  sweet dough  500 g  made Sun 10 Jan  use by Wed 13 Jan  ready

        MORNING LIST for Tue 12 Jan 2027

        DISCARD
          #1  sweet dough  100 g  its last day was Mon 11 Jan

        MAKE, in this order
          1. pastry cream, 1 batch (500 g): ready today, use by Wed 13 Jan
                400 g  milk

        SET ASIDE FOR SERVICE
          5 tart
                250 g  sweet dough from #2
                250 g  pastry cream from today's batch

        COMING UP
          Fri 15 Jan  make 1,000 g sweet dough
          Sat 16 Jan  make 1,000 g pastry cream
          Sun 17 Jan  make 500 g sweet dough

        """
  })
}

test "a tub is thawed before a closure, and what wouldn't last through it is short" with scenarios {
  with_recipes(usual_recipes, () => {
    expect output_of("""
      night 2027-01-08
      found 500 g sweet dough, made 2027-01-01, frozen 2027-01-02
      found 500 g sweet dough, made 2027-01-01, frozen 2027-01-01
      expect 2027-01-09 0 covers
      expect 2027-01-10 closed
      booked 2027-01-12 4 trifle
      """)
      == """
        Entered Fri 8 Jan.

        LABEL TONIGHT
          #2  sweet dough  500 g  made Fri 1 Jan  use by Sat 30 Jan  frozen
          #1  sweet dough  500 g  made Fri 1 Jan  use by Sun 31 Jan  frozen

        MORNING LIST for Sat 9 Jan 2027

        SHORT
          Tue 12 Jan  trifle  only 0 of 4  no more jelly can be ready in time

        THAW
          #2  sweet dough  500 g  ready Mon 11 Jan, use by Tue 12 Jan

        MAKE, in this order
          Nothing today.

        COMING UP
          Tue 12 Jan  make 500 g pastry cream
          Fri 15 Jan  thaw #1 sweet dough

        """
  })
}

test "work is done before a closure that's longer than the list's week" with scenarios {
  recipes = """
    pantry oranges

    usual wednesday 20 covers

    recipe candied peel
      batch 200 g
      rests 2 nights
      keeps 21 days
      150 g oranges

    dessert cassata
      sells 50%
      10 g candied peel
    """
  with_recipes(recipes, () => {
    expect output_of("night 2027-01-08\n{closed(10, 19)}") == """
      Entered Fri 8 Jan.

      MORNING LIST for Sat 9 Jan 2027

      MAKE, in this order
        1. candied peel, 1 batch (200 g): ready Mon 11 Jan, use by Fri 29 Jan
              150 g  oranges

      """
  })
}
