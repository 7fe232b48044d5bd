// The work that the exact search has decided on, which a draft then plans around.
import ./span { Span }
import ./units { Day }

// `span` is that of the mix's ingredients.
pub data FixedMix { batches: Int, span: Span }

// Thaws and mixes that are already decided, and that supply all that can't be made from scratch.
pub data FixedWork {
  thaws: Map<Int, Day> = Map(),  // By the tub's number.
  mixes: Map<Text, Map<Day, FixedMix>> = Map(),
}

// A recipe is mixed at most once a day, so that "today's batch" can only mean one tub.
pub fn FixedWork.add_mix(edit self, name: Str, span: Span, batches: Int) {
  edit mix =
    @mixes.get_or_insert(name, Map()).get_or_insert(span.day, FixedMix { batches: 0, span })
  mix.batches += batches
  mix.span.through = max(mix.span.through, span.through)
}
