// A kitchen's folder has recipes.txt, which the chef writes, and kitchen.json, which this keeps.
import io
import json { Json }
import ./book { Book }
import ./book_file
import ./kitchen { Kitchen }
import ./mistake { Mistake }
import ./tub { Tub }
import ./units
import ./usual { Usual }

const undo_depth = 7

data Saved {
  kitchen: Kitchen? = none,      // This is none until the first night is entered.
  earlier: List<Kitchen?> = [],  // What came before each of the latest entries, oldest first.
}

Saved is Json { is_saved = true }

pub fn load_book(folder: Path) -> Book {
  text = io.read_text("{folder}/recipes.txt")
  book_file.parse(text) catch mistake { fail mistake.at("recipes.txt") }
}

// The tubs can be listed even while recipes.txt is missing, or has a mistake on some other line.
pub fn load_usual(folder: Path) -> Usual {
  contents = io.read("{folder}/recipes.txt") catch io.Error { reason: :missing, .. } {
    return Usual()
  }

  book_file.parse_usual(contents.utf8_lossy()) catch mistake { fail mistake.at("recipes.txt") }
}

pub fn load_kitchen(folder: Path) -> Kitchen { load(folder).kitchen else fail nothing_entered() }

fn nothing_entered() -> Mistake { Mistake("no night has been entered here yet") }

// Saves what `change` makes of the kitchen. If it fails, nothing is saved.
pub fn change_kitchen(folder: Path, change: fn(Kitchen?) -> Kitchen fails Mistake) {
  update(folder, (edit saved) => {
    after = change(saved.kitchen)
    saved.earlier.push(replace(edit saved.kitchen, after))
    if saved.earlier.size > undo_depth { _ = saved.earlier.remove(0) }
  })
}

// Takes back the latest entry, and returns the night that it was for.
pub fn undo(folder: Path) -> units.Day {
  update(folder, (edit saved) => {
    night = saved.kitchen?.night else fail nothing_entered()
    saved.kitchen =
      saved.earlier.pop() else fail Mistake("only the last {undo_depth} entries can be undone")
    night
  })
}

fn update<T>(folder: Path, change: fn(edit Saved) -> T fails Mistake) -> T {
  _lock = io.lock("{folder}/")
  var saved = load(folder)
  answer = change(edit saved)
  io.save("{folder}/kitchen.json", json.encode(saved))
  answer
}

fn load(folder: Path) -> Saved {
  contents = io.read("{folder}/kitchen.json") catch io.Error { reason: :missing, .. } {
    return Saved {}
  }

  saved = json.decode_saved<Saved>(contents) catch e {
    fail Mistake("kitchen.json can't be read: {e}")
  }

  if saved.kitchen is some(kitchen) and not is_plausible(kitchen) {
    fail Mistake("kitchen.json can't be read: it has an impossible date or tub number")
  }

  saved
}

// No run of entries gets near these bounds, but a file that was damaged or edited by hand might.
fn is_plausible(kitchen: Kitchen) -> Bool {
  is_day(kitchen.night)
    and kitchen.bookings.all((day, _) => is_day(day) and day > kitchen.night)
    and Size.of(kitchen.last_number) is not none
    and kitchen.tubs.all(tub => 1 <= tub.number <= kitchen.last_number and has_plausible_dates(tub))
    and Set.of(kitchen.tubs.map(tub => tub.number)).size == kitchen.tubs.size
}

fn has_plausible_dates(tub: Tub) -> Bool {
  if tub.state is :frozen(paused) {
    days_left = paused.wait.checked_add(paused.life) else return false
    if not (is_day(paused.wait) and is_day(days_left)) { return false }
    if paused.rest is some(rest) and not 0 <= rest <= paused.wait { return false }
  }

  if tub.inherited is some(date) and not is_day(date) { return false }
  is_day(tub.made) and is_day(tub.ready) and is_day(tub.own_date)
}

// A sum of a few of these is still a date that can be printed.
fn is_day(days: Int) -> Bool { 0 <= days <= 500_000 }
