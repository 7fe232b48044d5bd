// Runs the real main on a simulated machine. The tests in commands/ use these helpers, and have a
// file for each subject.
import server/scenarios { CommandResult, run_command, start_command }
import ./book_file
import ./books { freezer_recipes }
import ./helpers { example_recipes }

// Runs a test's commands in a new kitchen.
pub fn with_recipes(recipes: Str, scene: fn()) {
  scenarios.run(main, autostart: false, files: [("recipes.txt", recipes)], scene)
}

// Runs a test's commands in a kitchen where Thursday has been entered.
pub fn with_kitchen(scene: fn()) {
  scenarios.run(
    main,
    autostart: false,
    files: [
      ("recipes.txt", example_recipes),
      ("friday", "night 2027-01-08\nmade 1 batch lemon curd\n"),
      ("extra", "night 2027-01-08\nmade 1 batch chocolate sauce\n"),
    ],
    () => {
      expect run_command("night", input: "night 2027-01-07\nmade 1 batch praline").exit_code == 0
      scene()
    },
  )
}

// Runs a test's commands in a new kitchen, most of whose recipes can be frozen.
pub fn with_freezer(scene: fn()) { with_recipes(freezer_recipes, scene) }

// Enters a night that has to be accepted.
pub fn output_of(entry: Str) -> Text {
  outcome = run_command("night", input: entry)
  expect outcome.exit_code == 0 and outcome.stderr == ""
  outcome.stdout
}

pub fn refused(message: Str) -> CommandResult {
  CommandResult { exit_code: 1, stderr: "pastry: {message}\n" }
}

const example_friday: Str = embed "../example/friday.txt"
const example_list: Str = embed "../example/saturday.list"

test "tubs are remembered from night to night" with scenarios {
  with_kitchen(() => {
    expect run_command("night friday").stdout == """
      Entered Fri 8 Jan.

      LABEL TONIGHT
        #2  lemon curd  600 g  made Fri 8 Jan  use by Tue 12 Jan  ready

      MORNING LIST for Sat 9 Jan 2027

      MAKE, in this order
        Nothing today.

      """
    expect run_command("tubs").stdout == """
      2 tubs on the morning of Sat 9 Jan
      #2  lemon curd  600 g  made Fri 8 Jan  use by Tue 12 Jan  ready
      #1  praline     400 g  made Thu 7 Jan  use by Wed 27 Jan  ready

      """
  })
}

test "the example night gives the example list" with scenarios {
  with_recipes(example_recipes, () => {
    expect run_command("night", input: example_friday).stdout.ends_with(example_list)
    expect run_command("plan") == CommandResult { stdout: example_list }
  })
}

test "a reader that goes away ends the tool with 141" with scenarios {
  with_kitchen(() => {
    process = start_command("tubs")
    process.close_output()
    expect process.wait_for_exit(1m) == 141
  })
}

// Overwrites one byte of a text, or cuts the text there.
fn damaged(text: Str, position: u16, byte: u8?) -> Text {
  var bytes = copy text.bytes
  at = Int(position) % bytes.size
  if byte is some(new) { bytes[at] = new } else { bytes.truncate(at) }
  bytes.utf8_lossy()
}

test "a damaged book or entry gives a list or a message, and no panic" (position: u16, byte: u8?) {
  (recipes, entry) = each(
    (damaged(example_recipes, position, byte), "{example_friday}"),
    ("{example_recipes}", damaged(example_friday, position, byte)),
  )
  output = {
    book = book_file.parse(recipes)
    kitchen = night.enter(none, book, entry)
    morning.list(book, planner.look_ahead(book, kitchen, kitchen.night + 1))
  } catch mistake {
    mistake.message
  }

  expect not output.is_empty()
}
