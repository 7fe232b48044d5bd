// Follows one small kitchen through corrections, a late booking, a new menu and an `undo`.
import server/scenarios { CommandResult, run_command, write_file }
import ../main { output_of, refused, with_recipes }

const recipes = """
  pantry flour, milk

  recipe dough
    batch 500 g
    rests 2 nights
    keeps 5 days
    freezes 30 days
    thaws overnight
    300 g flour

  recipe cream
    batch 400 g
    keeps 2 days
    350 g milk

  dessert tart
    sells 25%
    50 g dough
    40 g cream
  """

const friday = """
  night 2027-01-08
  found 500 g dough, made 2027-01-05
  found 500 g dough, made 2027-01-01, frozen 2027-01-01
  weighed 420 g in #1
  tossed 20 g of #1
  thawed #2, on the bench
  """

const late_bookings = "night 2027-01-08\nbooked 2027-01-09 36 covers\nbooked 2027-01-11 4 tart\n"

// Runs a test's commands once Friday has been entered, and then its late bookings.
fn with_late_bookings(scene: fn(CommandResult)) {
  with_recipes(recipes, () => {
    _ = output_of(friday)
    scene(run_command("night --more", input: late_bookings))
  })
}

test "a tub is weighed and partly tossed, and one from the bench still rests" with scenarios {
  with_recipes(recipes, () => {
    expect output_of(friday) == """
      Entered Fri 8 Jan.

      LABEL TONIGHT
        #1  dough  400 g  made Tue 5 Jan  use by Sat 9 Jan   ready
        #2  dough  500 g  made Fri 1 Jan  use by Tue 12 Jan  ready Sun 10 Jan

      MORNING LIST for Sat 9 Jan 2027

      USE FIRST
        #1  dough  400 g  use by today, 400 g to spare

      MAKE, in this order
        Nothing today.

      """
  })
}

test "a late booking is refused without --more" with scenarios {
  with_recipes(recipes, () => {
    _ = output_of(friday)
    expect run_command("night", input: late_bookings)
      == refused("line 1: 2027-01-08 has been entered already. Add to it with --more, or undo it")
  })
}

test "with --more, it's planned from the tubs as they were corrected" with scenarios {
  with_late_bookings(outcome => {
    expect outcome == CommandResult {
      stdout: """
        Entered Fri 8 Jan.

        MORNING LIST for Sat 9 Jan 2027

        SHORT
          Sat 9 Jan  tart  only 8 of 9  no more dough can be ready in time

        USE FIRST
          #1  dough  400 g  use by today, all spoken for

        MAKE, in this order
          1. cream, 1 batch (400 g): ready today, use by Sun 10 Jan
                350 g  milk

        SET ASIDE FOR SERVICE
          8 tart
                400 g  dough from #1
                320 g  cream from today's batch

        COMING UP
          Mon 11 Jan  make 400 g cream

        """,
    }
  })
}

test "a dessert that has left the menu is short, and the covers order the new one" with scenarios {
  with_late_bookings(_ => {
    write_file("recipes.txt", recipes.replace("dessert tart", "dessert flan"))
    expect run_command("plan") == CommandResult {
      stdout: """
        MORNING LIST for Sat 9 Jan 2027

        SHORT
          Sat 9 Jan   flan  only 8 of 9  no more dough can be ready in time
          Mon 11 Jan  tart  only 0 of 4  it's no longer in recipes.txt

        USE FIRST
          #1  dough  400 g  use by today, all spoken for

        MAKE, in this order
          1. cream, 1 batch (400 g): ready today, use by Sun 10 Jan
                350 g  milk

        SET ASIDE FOR SERVICE
          8 flan
                400 g  dough from #1
                320 g  cream from today's batch

        """,
    }
  })
}

test "'undo' takes back the bookings alone, so that a later day can be planned" with scenarios {
  with_late_bookings(_ => {
    write_file("recipes.txt", recipes.replace("dessert tart", "dessert flan"))
    expect run_command("undo") == CommandResult { stdout: "Took back an entry for Fri 8 Jan.\n" }
    expect run_command("plan 2027-01-13") == CommandResult {
      stdout: """
        MORNING LIST for Wed 13 Jan 2027

        DISCARD
          #1  dough  400 g  its last day was Sat 9 Jan
          #2  dough  500 g  its last day was Tue 12 Jan

        MAKE, in this order
          Nothing today.

        """,
    }

    expect run_command("tubs") == CommandResult {
      stdout: """
        2 tubs on the morning of Sat 9 Jan
        #1  dough  400 g  made Tue 5 Jan  use by Sat 9 Jan   ready
        #2  dough  500 g  made Fri 1 Jan  use by Tue 12 Jan  ready Sun 10 Jan

        """,
    }
  })
}
