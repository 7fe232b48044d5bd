import cli
import io
import system
import ./labels
import ./mistake { Mistake }
import ./night
import ./storage
import ./units { day_text }

// Keeps track of a pastry station's tubs, and says what to prepare each morning.
data Options {
  kitchen: cli.File?,  // the folder that has recipes.txt, if it isn't this one
  command: Command,
}

type Command =
  | night(file: cli.FileOrDash?, NightOptions)  // enter a night, from a file or standard input
  | tubs                                        // list every tub
  | undo                                        // take back the latest entry

data NightOptions {
  more: Bool,  // add to the last night that was entered
}

Options is cli.Cli { kitchen as "-k --kitchen FOLDER", command as "COMMAND" }

fn enter_night(folder: Path, file: Path?, is_more: Bool) -> Text {
  book = storage.load_book(folder)
  entry =
    io.reader_or_stdin(file).read_all().into_text() else fail Mistake("the entry isn't UTF-8 text")

  var report = ""
  storage.change_kitchen(folder, before => {
    after = night.enter(before, book, entry, is_more)
    report = "Entered {day_text(after.night)}.\n"
    changed = labels.to_relabel(before?.tubs else [], after.tubs)
    if not changed.is_empty() {
      report += "\nLABEL TONIGHT\n{labels.tub_table(changed, after.night + 1)}"
    }

    after
  })

  report
}

fn list_tubs(folder: Path) -> Text {
  kitchen = storage.load_kitchen(folder)
  morning = kitchen.night + 1
  "{kitchen.tubs.size.with_noun("tub", "tubs")} on the morning of {day_text(morning)}\n{labels.tub_table(kitchen.tubs, morning)}"
}

fn run(options: Options) -> Text {
  folder: Path = options.kitchen?.path() else "."
  match options.command {
    :night(file, flags) => enter_night(folder, file?.path(), flags.more)
    :tubs => list_tubs(folder)
    :undo => "Took back an entry for {day_text(storage.undo(folder))}.\n"
  }
}

fn report_error(exit_code: u8, message: Str) -> u8 {
  io.report(exit_code, "pastry: {system.unquoted_line(message)}")
}

fn main() -> u8 {
  options = cli.read<Options>("pastry") catch e { return cli.report(e) }
  output = run(options) catch e {
    return match e {
      Mistake(mistake) => report_error(1, mistake.message)
      io.Error(error) => report_error(2, "{error}")
    }
  }

  io.with_stdout(print => print(output)) catch e {
    return report_error(3, "the command was carried out, but its output was lost: {e}")
  }

  0
}
