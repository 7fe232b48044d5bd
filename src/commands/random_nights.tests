// Enters random nights by the command, and checks what it prints and saves against the ledger.
import random
import server/scenarios { read_file, run_command }
import ../helpers { january, plain_lines }
import ../ledger { Entry, Jar, Ledger, books_the_same, described }
import ../main { with_recipes }
import ../morning
import ../planner
import ../random_kitchen
import ../sheet
import ../station { Station, typed_line }
import ../units { Day, day_text }

// What's written on each tub, by its number: when it was made, is ready and expires, and whether it
// has been on the bench.
type Written = Map<Int, (Day, Day, Day, Bool)>

// A tub in the freezer keeps the ready date that it had.
fn rewrite(edit written: Written, ledger: Ledger) {
  for jar in ledger.jars {
    ready = if jar.history is :frozen {
      written.get(jar.number)?.1 else 0
    } else {
      ledger.today + jar.nights_to_wait
    }

    written[jar.number] = (jar.made, ready, jar.last_day(ledger.today), jar.was_on_bench)
  }
}

fn tub_lines(jars: [Jar], morning: Day) -> List<Text> {
  jars.sorted_by(jar => (jar.name[..], jar.last_day(morning))).map(jar => {
    condition: Text = match jar.history {
      _ if jar.is_rubbish(morning) => "DISCARD"
      :frozen => "frozen"
      _ if jar.nights_to_wait > 0 => "ready {day_text(morning + jar.nights_to_wait)}"
      :thawed => "thawed"
      :never_frozen => "ready"
    }

    "{described(jar)} made {day_text(jar.made)} use by {day_text(jar.last_day(morning))} {condition}"
  })
}

// Enters a night of random lines by the command, after trying it with one that has to be refused.
// Returns what it printed.
fn enter_random_night(edit station: Station, edit written: Written, edit rng: random.Rng) -> Text {
  station.next_night()
  var entry = station.heading(), accepted = List<Entry>(), was_refused = false
  for _ in 0..16 {
    drawn = random_kitchen.new_entry(station, station.ledger.today, edit rng)
    typed = "{entry}{typed_line(drawn)}\n"
    is_repeat = accepted.any(earlier => books_the_same(earlier, drawn))
    if not is_repeat and station.enter(drawn) {
      entry = typed
      accepted.push(drawn)
      rewrite(edit written, station.ledger)
    } else if is_repeat or (not was_refused and rng.chance(0.2)) {
      was_refused = true
      saved = read_file("kitchen.json")
      refusal = run_command("night", input: typed)
      expect refusal.exit_code == 1 and read_file("kitchen.json") == saved
      expect refusal.stderr.starts_with("pastry: line {typed.lines().size}: ")
    }
  }

  run_command("night", input: entry).stdout
}

test "random nights are saved whole, and print the labels and tubs that the ledger has"
    with scenarios {
  var rng = random.new(each(0..25))
  book = random_kitchen.new_book(edit rng)
  with_recipes(random_kitchen.book_text(book), () => {
    var station = Station(book, january(0)), written: Written = Map()
    for _ in 0..8 {
      before = copy written
      output = enter_random_night(edit station, edit written, edit rng)
      var ledger = copy station.ledger
      ledger.pass_night()

      // This kitchen has never been saved, and agrees with the ledger.
      outlook = planner.look_ahead(book, station.kitchen, ledger.today)
      list = morning.list(book, outlook)
      expect run_command("plan").stdout == list
      expect run_command("sheet").stdout == sheet.draft(book, outlook)

      changed = ledger.jars.filter(jar => before.get(jar.number) != written.get(jar.number))
      var expected: List<Text> = ["Entered {day_text(ledger.today - 1)}."]
      if not changed.is_empty() { expected.push("LABEL TONIGHT") }
      expect plain_lines(output) == expected + tub_lines(changed, ledger.today) + plain_lines(list)
      expect plain_lines(run_command("tubs").stdout)[1..] == tub_lines(ledger.jars, ledger.today)
    }
  })
}
