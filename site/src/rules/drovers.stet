// When the drovers let the oxen pull, and when they rest them.
import ./motion { ticks_per_second }

const longest_strain = 4 * ticks_per_second
const easy_ticks = 10 * ticks_per_second

// `strained` is how many ticks they've pulled at a house that stays still, and `ticks_left`
// includes the present one.
pub type Order = pull(strained: Int) | stand_easy(ticks_left: Int) | halt

// What the drovers go by. A team is spent if it's on the ropes with no breath left, and the oxen
// are rested if every team that's wanted there has its full breath. They've strained if they pulled
// in the last tick, and the house stayed still.
pub data Signs {
  is_any_hitched: Bool,
  is_any_newly_hitched: Bool,
  is_any_spent: Bool,
  are_rested: Bool,
  have_strained: Bool,
  is_shout_running: Bool,
}

// The order for the coming tick.
pub fn next(order: Order, signs: Signs) -> Order {
  // A halt overrides all else.
  claim (result == :halt) == (signs.is_any_spent or (order == :halt and not signs.are_rested))

  // Nobody stands easy during a shout, when another team has just come, or with no team there.
  spec may_stand_easy = result != :halt
    and signs.is_any_hitched
    and not (signs.is_shout_running or signs.is_any_newly_hitched)
  claim if result is :stand_easy(_) { may_stand_easy }

  // Otherwise they do after 240 ticks of straining, which are 4 s, and for 600, which are 10 s.
  claim if may_stand_easy and order is :pull(strained) {
    result
      == (if not signs.have_strained {
        Order.pull(0)
      } else if strained >= 239 {
        Order.stand_easy(600)
      } else {
        Order.pull(strained + 1)
      })
  }

  claim if may_stand_easy and order is :stand_easy(left) {
    result == (if left > 1 { Order.stand_easy(left - 1) } else { Order.pull(0) })
  }

  if signs.is_any_spent or (order == :halt and not signs.are_rested) { return :halt }
  if signs.is_any_newly_hitched or not signs.is_any_hitched { return :pull(0) }

  match order {
    :stand_easy(ticks_left) if ticks_left > 1 and not signs.is_shout_running =>
      :stand_easy(ticks_left - 1)
    :pull(strained) if signs.have_strained => {
      is_enough = strained + 1 >= longest_strain and not signs.is_shout_running
      if is_enough { :stand_easy(easy_ticks) } else { :pull(strained + 1) }
    }
    else => :pull(0)
  }
}
