// These tests run the real main on a simulated machine.
import random
import server/scenarios {
  CommandResult, check_all_or_nothing, check_concurrent, read_file, run_command, start_command,
  write_file,
}
import ./book_file
import ./helpers { example_recipes, january, plain_lines }
import ./ledger { Jar, Ledger, described }
import ./random_kitchen
import ./station { Station, typed_line }
import ./units { Day }

// Runs a test's commands in a kitchen where Thursday has been entered.
fn with_kitchen(scene: fn()) {
  scenarios.run(
    main,
    autostart: false,
    files: [
      ("recipes.txt", example_recipes),
      ("friday", "night 2027-01-08\nmade 1 batch lemon curd\n"),
      ("extra", "night 2027-01-08\nmade 1 batch chocolate sauce\n"),
    ],
    () => {
      expect run_command("night", input: "night 2027-01-07\nmade 1 batch praline").exit_code == 0
      scene()
    },
  )
}

fn refused(message: Str) -> CommandResult {
  CommandResult { exit_code: 1, stderr: "pastry: {message}\n" }
}

test "tubs are remembered from night to night" with scenarios {
  with_kitchen(() => {
    expect run_command("night friday").stdout == """
      Entered Fri 8 Jan.

      LABEL TONIGHT
        #2  lemon curd  600 g  made Fri 8 Jan  use by Tue 12 Jan  ready

      MORNING LIST for Sat 9 Jan 2027

      MAKE, in this order
        Nothing today.

      """
    expect run_command("tubs").stdout == """
      2 tubs on the morning of Sat 9 Jan
      #2  lemon curd  600 g  made Fri 8 Jan  use by Tue 12 Jan  ready
      #1  praline     400 g  made Thu 7 Jan  use by Wed 27 Jan  ready

      """
  })
}

const example_friday: Str = embed "../example/friday.txt"
const example_list: Str = embed "../example/saturday.list"

test "the example night gives the example list" with scenarios {
  scenarios.run(main, autostart: false, files: [("recipes.txt", example_recipes)], () => {
    expect run_command("night", input: example_friday).stdout.ends_with(example_list)
    expect run_command("plan") == CommandResult { stdout: example_list }
  })
}

test "a list can skip days, but only if nothing is booked on them" with scenarios {
  with_kitchen(() => {
    expect run_command("plan 2027-01-27").stdout
      .contains("USE FIRST\n  #1  praline  400 g  use by today, 400 g to spare\n")
    expect run_command("plan 2027-01-28").stdout
      .contains("DISCARD\n  #1  praline  400 g  its last day was Wed 27 Jan\n")
    expect run_command("plan 2027-01-07").exit_code == 1
    expect run_command("plan 9999-12-31").exit_code == 1

    expect run_command("night", input: "night 2027-01-08\nbooked 2027-01-12 9 covers").exit_code
      == 0
    expect run_command("plan 2027-01-12").exit_code == 0
    expect run_command("plan 2027-01-13")
      == refused("2027-01-12 has bookings, so enter that night first, or cancel them")
  })
}

test "an entry with a mistake in it changes nothing" with scenarios {
  with_kitchen(() => {
    before = read_file("kitchen.json")
    expect run_command("night", input: "night 2027-01-08\nmade 1 batch praline\nmade 1 kg fudge")
      == refused("line 3: there's no recipe for 'fudge'")
    expect run_command("night", input: [255]) == refused("the entry isn't UTF-8 text")
    expect run_command("night missing").exit_code == 2
    expect read_file("kitchen.json") == before
  })
}

test "a night isn't entered twice by accident" with scenarios {
  with_kitchen(() => {
    expect run_command("night friday").exit_code == 0
    expect run_command("night friday")
      == refused("line 1: 2027-01-08 has been entered already. Add to it with --more, or undo it")
    expect run_command("night extra --more").exit_code == 0
    expect run_command("tubs").stdout.starts_with("3 tubs")
  })
}

test "entries can be taken back, even one with the wrong year" with scenarios {
  with_kitchen(() => {
    before = run_command("tubs")
    expect run_command("night", input: "night 2072-01-08").exit_code == 0
    expect run_command("undo") == CommandResult { stdout: "Took back an entry for Fri 8 Jan.\n" }
    expect run_command("tubs") == before
    expect run_command("undo").exit_code == 0
    expect run_command(each("tubs", "undo")) == refused("no night has been entered here yet")
  })
}

test "seven entries can be taken back" with scenarios {
  with_kitchen(() => {
    for _ in 0..8 { expect run_command("night extra --more").exit_code == 0 }
    for _ in 0..7 { expect run_command("undo").exit_code == 0 }
    expect run_command("undo") == refused("only the last 7 entries can be undone")
    expect run_command("tubs").stdout.starts_with("2 tubs")
  })
}

test "a damaged file is reported, and not overwritten" with scenarios {
  with_kitchen(() => {
    write_file("kitchen.json", "[")
    expect run_command("night friday").stderr.starts_with("pastry: kitchen.json can't be read")
    expect read_file("kitchen.json") == "["
  })
}

test "a file with impossible values is reported" with scenarios {
  (sound, broken) = each(
    (`"made":20825`, `"made":7483647`),
    (`"use_by":20845`, `"use_by":9225807`),
    (`"night":20825`, `"night":-9999999`),
    (`"last_number":1`, `"last_number":0`),
    (`"fresh"`, `{"frozen":{"wait":-1,"life":0}}`),
  )
  with_kitchen(() => {
    saved = read_file("kitchen.json") else panic("Thursday was entered")
    write_file("kitchen.json", saved.replace(sound, broken))
    expect run_command("tubs")
      == refused("kitchen.json can't be read: it has an impossible date or tub number")
  })
}

table Concurrent | arguments: Str {
  night          | "night friday"
  more           | "night extra --more"
  undo           | "undo"
  tubs           | "tubs"
}

test "two commands at once act as if one ran after the other" (
  first: Concurrent,
  second: Concurrent,
) with scenarios {
  with_kitchen(() => check_concurrent(first.arguments, second.arguments, reads: ["tubs"]))
}

test "whatever fails, the kitchen is the old one or the new one" with scenarios {
  command = each("night friday", "undo")
  with_kitchen(() => check_all_or_nothing(command, reads: ["tubs"]))
}

test "a reader that goes away ends the tool with 141" with scenarios {
  with_kitchen(() => {
    process = start_command("tubs")
    process.close_output()
    expect process.wait_for_exit(1m) == 141
  })
}

// Overwrites one byte of a text, or cuts the text there.
fn damaged(text: Str, position: u16, byte: u8?) -> Text {
  var bytes = copy text.bytes
  at = Int(position) % bytes.size
  if byte is some(new) { bytes[at] = new } else { bytes.truncate(at) }
  bytes.utf8_lossy()
}

test "a damaged book or entry gives a list or a message, and no panic" (position: u16, byte: u8?) {
  (recipes, entry) = each(
    (damaged(example_recipes, position, byte), "{example_friday}"),
    ("{example_recipes}", damaged(example_friday, position, byte)),
  )
  output = {
    book = book_file.parse(recipes)
    kitchen = night.enter(none, book, entry)
    morning.list(book, planner.look_ahead(book, kitchen, kitchen.night + 1))
  } catch mistake {
    mistake.message
  }

  expect not output.is_empty()
}

// What's written on each tub, by its number: when it was made, is ready and expires.
type Written = Map<Int, (Day, Day, Day)>

// A tub in the freezer keeps the ready date that it had.
fn rewrite(edit written: Written, ledger: Ledger) {
  for jar in ledger.jars {
    ready = if jar.history is :frozen {
      written.get(jar.number)?.1 else 0
    } else {
      ledger.today + jar.nights_to_wait
    }

    written[jar.number] = (jar.made, ready, jar.last_day(ledger.today))
  }
}

fn tub_lines(jars: [Jar], morning: Day) -> List<Text> {
  jars.sorted_by(jar => (jar.name[..], jar.last_day(morning))).map(jar => {
    condition: Text = match jar.history {
      _ if jar.is_rubbish(morning) => "DISCARD"
      :frozen => "frozen"
      _ if jar.nights_to_wait > 0 => "ready {day_text(morning + jar.nights_to_wait)}"
      :thawed => "thawed"
      :never_frozen => "ready"
    }

    "{described(jar)} made {day_text(jar.made)} use by {day_text(jar.last_day(morning))} {condition}"
  })
}

// Enters a night of random lines by the command, after trying it with one that has to be refused.
// Returns what it printed.
fn enter_random_night(edit station: Station, edit written: Written, edit rng: random.Rng) -> Text {
  station.next_night()
  var entry = station.heading(), was_refused = false
  for _ in 0..16 {
    drawn = random_kitchen.new_entry(station, station.ledger.today, edit rng)
    typed = "{entry}{typed_line(drawn)}\n"
    if station.enter(drawn) {
      entry = typed
      rewrite(edit written, station.ledger)
    } else if not was_refused and rng.chance(0.2) {
      was_refused = true
      saved = read_file("kitchen.json")
      refusal = run_command("night", input: typed)
      expect refusal.exit_code == 1 and read_file("kitchen.json") == saved
      expect refusal.stderr.starts_with("pastry: line {typed.lines().size}: ")
    }
  }

  run_command("night", input: entry).stdout
}

test "random nights are saved whole, and print the labels and tubs that the ledger has"
    with scenarios {
  var rng = random.new(each(0..25))
  book = random_kitchen.new_book(edit rng)
  scenarios.run(
    main,
    autostart: false,
    files: [("recipes.txt", random_kitchen.book_text(book))],
    () => {
      var station = Station(book, january(0)), written: Written = Map()
      for _ in 0..8 {
        before = copy written
        output = enter_random_night(edit station, edit written, edit rng)
        var ledger = copy station.ledger
        ledger.pass_night()

        // This kitchen has never been saved, and agrees with the ledger.
        outlook = planner.look_ahead(book, station.kitchen, ledger.today)
        list = morning.list(book, outlook)
        expect run_command("plan").stdout == list
        expect run_command("sheet").stdout == sheet.draft(book, outlook)

        changed = ledger.jars.filter(jar => before.get(jar.number) != written.get(jar.number))
        var expected: List<Text> = ["Entered {day_text(ledger.today - 1)}."]
        if not changed.is_empty() { expected.push("LABEL TONIGHT") }
        expect plain_lines(output)
          == expected + tub_lines(changed, ledger.today) + plain_lines(list)
        expect plain_lines(run_command("tubs").stdout)[1..] == tub_lines(ledger.jars, ledger.today)
      }
    },
  )
}
