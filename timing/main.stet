// Times the calls that snapshots could slow, and panics if one takes too long. test/timing.sh runs
// it.
import ./any_history
import ./any_update
import ./bookings
import ./old_snapshots

fn main() {
  old_snapshots.run()
  bookings.run()
  any_history.run()
  any_update.run()
}
