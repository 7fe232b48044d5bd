// What a search learns from the drafts that don't work.
import ./span { Span }
import ./units { Day }

// A recipe, and the span of its ingredients, which begins on the day to make it.
pub data Slot { name: Text, span: Span }

// The date that a mix turned out to inherit, by its recipe and the span of its ingredients.
pub type InheritedDates = Map<(Text, Span), Day>

// A search that began with the lessons of its last draft would get there in one.
pub data Lessons {
  limits: Map<Slot, Int> = Map(),  // The most batches in each slot that's short of an ingredient.
  short_of: Map<Text, Text> = Map(),  // The component that each recipe was limited for lack of.
  inherited_dates: InheritedDates = Map(),
}

// If a recipe is stuck after it was moved, the cause is the ingredient that moved it.
pub fn Lessons.to_blame(self, stuck: Str) -> Text { @short_of.get(stuck) else stuck }

// Limits the slot to these batches. If it runs short again, it's closed, to keep the search quick.
pub fn Lessons.limit(edit self, slot: Slot, batches: Int, lacking: Str) {
  @limits[slot] = if @limits.has(slot) { 0 } else { batches }
  @short_of[slot.name] = lacking
}

// Returns what was learned about the work before this day.
pub fn Lessons.before(self, day: Day) -> Lessons {
  limits = @limits.filter((slot, _) => slot.span.day < day)
  Lessons {
    short_of: @short_of.filter((name, _) => limits.any((slot, _) => slot.name == name)),
    limits,
    inherited_dates: @inherited_dates.filter(((_, span), _) => span.day < day),
  }
}
