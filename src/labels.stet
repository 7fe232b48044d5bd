// Describes tubs as they're labeled.
import unicode
import ./tub { Tub }
import ./units { Day, day_text, weight_text }

// Lists tubs as they stand on `day`, by name and then in the order that they should be used.
pub fn tub_table(tubs: [Tub], day: Day) -> Text {
  rows: List<List<Text>> = tubs.sorted_by(tub => (tub.name[..], tub.use_by)).map(tub => [
    "#{tub.number}",
    tub.name,
    weight_text(tub.grams),
    "made {day_text(tub.made)}",
    "use by {day_text(tub.use_by)}",
    condition(tub, day),
  ])
  unicode.format_table(rows, [:right, :left, :right])
}

fn condition(tub: Tub, day: Day) -> Text {
  if tub.is_lost(day) { return "DISCARD" }
  match tub.state {
    :frozen(_) => "frozen"
    _ if day < tub.ready => "ready {day_text(tub.ready)}"
    :thawed => "thawed"
    :fresh => "ready"
  }
}

// Returns the tubs that are new, whose dates have changed, or that have gone on the bench.
pub fn to_relabel(before: [Tub], after: [Tub]) -> List<Tub> {
  labels = Set.of(before.map(label))
  after.filter(tub => not labels.has(label(tub)))
}

fn label(tub: Tub) -> (Int, Day, Day, Day, Bool) {
  (tub.number, tub.made, tub.ready, tub.use_by, tub.was_on_bench)
}

// Indents the lines under a heading, or returns nothing if there are none.
pub fn section(heading: Str, body: Str) -> Text {
  if body.is_empty() { return "" }
  "\n{heading}\n" + body.lines().map(line => "  {line}\n").join("")
}
