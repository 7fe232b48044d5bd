import cli
import io
import system
import time
import ./book { Book }
import ./labels
import ./mistake { Mistake }
import ./morning
import ./night
import ./planner { Outlook }
import ./sheet
import ./storage
import ./units { day_text }
import ./week

// Keeps track of a pastry station's tubs, and says what to prepare each morning.
data Options {
  kitchen: cli.File?,  // the folder that has recipes.txt, if it isn't this one
  command: Command,
}

type Command =
  | night(file: cli.FileOrDash?, NightOptions)  // enter a night, and print tomorrow's list
  | plan(day: time.Date?)                       // print the morning list again, or for a later day
  | sheet(day: time.Date?)                      // draft that day's entry from its list
  | tubs                                        // list every tub
  | week                                        // list the covers and preorders for the coming days
  | undo                                        // take back the latest entry

data NightOptions {
  more: Bool,  // add to the last night that was entered
}

Options is cli.Cli { kitchen as "-k --kitchen FOLDER", command as "COMMAND" }

fn enter_night(folder: Path, file: Path?, is_more: Bool) -> Text {
  book = storage.load_book(folder)
  entry =
    io.reader_or_stdin(file).read_all().into_text() else fail Mistake("the entry isn't UTF-8 text")

  var report = ""
  storage.change_kitchen(folder, before => {
    after = night.enter(before, book, entry, is_more)
    tomorrow = after.tomorrow(book.usual)
    changed = labels.to_relabel(before?.tubs else [], after.tubs)
    report = "Entered {day_text(after.night)}.\n"
      + labels.section("LABEL TONIGHT", labels.tub_table(changed, tomorrow))
      + "\n"
      + morning.list(book, planner.look_ahead(book, after, tomorrow))
    after
  })

  report
}

fn write_outlook(
  folder: Path,
  date: time.Date?,
  write: fn(Book, Outlook) -> Text fails Mistake,
) -> Text {
  book = storage.load_book(folder)
  kitchen = storage.load_kitchen(folder)
  today = if date is some(given) { units.day_of(given) } else { kitchen.tomorrow(book.usual) }
  if today > kitchen.night and not kitchen.calendar(book).is_open(today) {
    fail Mistake("{units.date_text(today)} is closed, so it has no list")
  }

  kitchen.check_next_day(book, today)
  write(book, planner.look_ahead(book, kitchen, today))
}

fn list_tubs(folder: Path) -> Text {
  kitchen = storage.load_kitchen(folder)
  tomorrow = kitchen.tomorrow(storage.load_usual(folder))
  "{kitchen.tubs.size.with_noun("tub", "tubs")} on the morning of {day_text(tomorrow)}\n"
    + labels.tub_table(kitchen.tubs, tomorrow)
}

fn run(options: Options) -> Text {
  folder: Path = options.kitchen?.path() else "."
  match options.command {
    :night(file, flags) => enter_night(folder, file?.path(), flags.more)
    :plan(date) => write_outlook(folder, date, morning.list)
    :sheet(date) => write_outlook(folder, date, sheet.draft)
    :tubs => list_tubs(folder)
    :week => week.list(storage.load_book(folder), storage.load_kitchen(folder))
    :undo => "Took back an entry for {day_text(storage.undo(folder))}.\n"
  }
}

fn report_error(exit_code: u8, message: Str) -> u8 {
  io.report(exit_code, "pastry: {system.unquoted_line(message)}")
}

fn main() -> u8 {
  options = cli.read<Options>("pastry") catch e { return cli.report(e) }
  output = run(options) catch e {
    return match e {
      Mistake(mistake) => report_error(1, mistake.message)
      io.Error(error) => report_error(2, "{error}")
    }
  }

  io.with_stdout(print => print(output)) catch e {
    return report_error(3, "the command was carried out, but its output was lost: {e}")
  }

  0
}
