// An entry is recorded whole and once, and can be taken back.
import server/scenarios {
  CommandResult, check_all_or_nothing, check_concurrent, read_file, run_command,
}
import ../main { output_of, refused, with_freezer, with_kitchen }

table Concurrent | arguments: Str {
  night          | "night friday"
  more           | "night extra --more"
  undo           | "undo"
  tubs           | "tubs"
}

test "an entry with a mistake in it changes nothing" with scenarios {
  with_kitchen(() => {
    before = read_file("kitchen.json")
    expect run_command("night", input: "night 2027-01-08\nmade 1 batch praline\nmade 1 kg fudge")
      == refused("line 3: there's no recipe for 'fudge'")
    expect run_command("night", input: [255]) == refused("the entry isn't UTF-8 text")
    expect run_command("night missing").exit_code == 2
    expect read_file("kitchen.json") == before
  })
}

test "an entry that books the same thing twice for a day is refused" with scenarios {
  with_freezer(() => {
    expect run_command("night", input: """
      night 2027-01-08
      booked 2027-01-10 80 covers
      booked 2027-01-10 2 tart
      booked 2027-01-11 0 covers
      booked 2027-01-10 4 covers
      """)
      == refused("line 5: this entry books covers for 2027-01-10 twice, so give one total")
    expect run_command("night", input: """
      night 2027-01-08
      booked 2027-01-10 6 tart
      booked 2027-01-10 2 millefeuille
      booked 2027-01-10 0 Tart
      """)
      == refused("line 4: this entry books tart for 2027-01-10 twice, so give one total")
    expect read_file("kitchen.json") is none

    expect output_of("""
      night 2027-01-08
      booked 2027-01-10 84 covers
      booked 2027-01-10 2 tart
      booked 2027-01-11 0 covers
      booked 2027-01-11 1 tart
      """)
      == """
        Entered Fri 8 Jan.

        MORNING LIST for Sat 9 Jan 2027

        MAKE, in this order
          1. sweet dough, 2 batches (1,600 g): ready Sun 10 Jan, use by Tue 12 Jan
                760 g  flour

        """
  })
}

test "a night isn't entered twice by accident" with scenarios {
  with_kitchen(() => {
    expect run_command("night friday").exit_code == 0
    expect run_command("night friday")
      == refused("line 1: 2027-01-08 has been entered already. Add to it with --more, or undo it")
    expect run_command("night extra --more").exit_code == 0
    expect run_command("tubs").stdout.starts_with("3 tubs")
  })
}

test "entries can be taken back, even one with the wrong year" with scenarios {
  with_kitchen(() => {
    before = run_command("tubs")
    expect run_command("night", input: "night 2072-01-08").exit_code == 0
    expect run_command("undo") == CommandResult { stdout: "Took back an entry for Fri 8 Jan.\n" }
    expect run_command("tubs") == before
    expect run_command("undo").exit_code == 0
    expect run_command(each("tubs", "undo")) == refused("no night has been entered here yet")
  })
}

test "'week' changes nothing, and 'undo' takes back an 'expect'" with scenarios {
  with_kitchen(() => {
    saved = read_file("kitchen.json")
    before = run_command("week").stdout
    expect before.contains("  Sat 9 Jan   0 covers (0 booked)\n")
    expect read_file("kitchen.json") == saved

    entry = "night 2027-01-07\nexpect 2027-01-09 closed"
    expect run_command("night --more", input: entry).exit_code == 0
    expect run_command("week").stdout.contains("  Sat 9 Jan   closed\n")
    expect run_command("undo").exit_code == 0
    expect run_command("week").stdout == before
  })
}

test "seven entries can be taken back" with scenarios {
  with_kitchen(() => {
    for _ in 0..8 { expect run_command("night extra --more").exit_code == 0 }
    for _ in 0..7 { expect run_command("undo").exit_code == 0 }
    expect run_command("undo") == refused("only the last 7 entries can be undone")
    expect run_command("tubs").stdout.starts_with("2 tubs")
  })
}

test "two commands at once act as if one ran after the other" (
  first: Concurrent,
  second: Concurrent,
) with scenarios {
  with_kitchen(() => check_concurrent(first.arguments, second.arguments, reads: ["tubs"]))
}

test "whatever fails, the kitchen is the old one or the new one" with scenarios {
  command = each("night friday", "undo")
  with_kitchen(() => check_all_or_nothing(command, reads: ["tubs"]))
}
