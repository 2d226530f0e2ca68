// Saves what a finished performance has earned.
import ../rules/performance { Performance }
import ../rules/roses
import ./encore_book
import ./routes
import ./slots

pub fn record(done: Performance) {
  won = roses.verdict_on(done).count(rose => rose.is_won)

  // The roses go first, so that the route can't take the room that they need.
  match done.routine {
    :act(act) => slots.add_roses(act, won)
    :encore(encore) => encore_book.add_roses(encore, won)
  }

  routes.keep(done)
}
