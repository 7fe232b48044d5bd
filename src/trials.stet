// Finds out whether a set of orders can all be made, and if not, which component is to blame.
import ./bookings { Order }
import ./draft { Draft }
import ./lessons { Lessons }
import ./schedule { TooLate, search }
import ./shortcuts
import ./situation { Situation }
import ./tub { Tub }
import ./units { Day }

// Tries one set of orders after another, and keeps the lessons and the leftovers of the last that
// succeeded.
pub type Trials {
  pub readonly situation: Situation,
  pub readonly lessons: Lessons = Lessons {},
  pub readonly leftovers: List<Tub>,
  pub readonly orders_drafted: Int = 0,  // This stands in for the time that the trials have taken.
}

pub fn Trials.new(situation: Situation) -> Trials {
  Trials { situation, leftovers: situation.tubs }
}

// The orders before `first_change` have to be those of the last trial that succeeded.
pub fn Trials.bottleneck(edit self, orders: [Order], first_change: Day) -> Text? {
  lessons = shortcuts.lessons_to_start_from(@lessons, orders.size, first_change)
  var draft = Draft(@situation, :cautious, lessons)
  plan = search(edit draft, orders) catch TooLate(late) {
    @orders_drafted += draft.attempts * orders.size
    return late.name
  }

  @orders_drafted += draft.attempts * orders.size
  @lessons = draft.lessons
  @leftovers = plan.tubs.filter(tub => tub.grams > 0)
  none
}
