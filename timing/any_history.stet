// Whatever was changed between thousands of snapshots, and in whatever order they're deleted, no
// call may take much longer than reading the whole catalog once. Opening a pool that has had no
// deletions does just that, so it sets the limit on any machine.
import random
import stripefs { Pool }
import ../test/checking { check }
import ./helpers { new_pool, reopen, time, within, write_texts }

const count = 40_000
const snapshots = 3000
const batch = 10

// Which texts change after each snapshot.
type Habit = each_once | each_twice | the_same | at_random | new_for_old
type Order = newest_first | oldest_first | all_but_the_first | every_other | shuffled

fn change(edit pool: Pool, edit rng: random.Rng, habit: Habit, hour: Int) {
  first = match habit {
    :each_once => hour * batch
    :each_twice => hour / 2 * batch
    :the_same => 0
    :at_random => rng.below(count - batch)
    :new_for_old => {
      for number in hour * batch / 2..(hour + 1) * batch / 2 { pool.remove("text/{number}") }
      count + hour * batch
    }
  }

  write_texts(edit pool, first, first + batch, hour + 3)
}

// Every text differs between each of the first three snapshots.
fn pool_with_history(edit rng: random.Rng, habit: Habit) -> Pool {
  var pool = new_pool(100_000)
  for version, snapshot in ["first", "second"] {
    write_texts(edit pool, 0, count, version)
    pool.take_snapshot(snapshot)
  }

  write_texts(edit pool, 0, count, 2)
  for hour in 0..snapshots {
    pool.take_snapshot("{hour}")
    change(edit pool, edit rng, habit, hour)
  }

  pool
}

fn to_delete(edit rng: random.Rng, take all: List<Text>, order: Order) -> List<Text> {
  match order {
    :newest_first => all.reverse()
    :oldest_first => {}
    :all_but_the_first => _ = all.remove(0)
    :every_other => all = List.filled_by(all.size / 2, at => all[2 * at + all.size % 2])
    :shuffled => rng.shuffle(edit all)
  }

  all
}

fn try_habit(edit rng: random.Rng, habit: Habit) {
  var pool = pool_with_history(edit rng, habit)
  limit = time(() => reopen(edit pool)) * 5 + 200ms
  within(limit, "{habit}: listing", () => { _ = pool.names_in("0") })
  for order in Order.all {
    var thinned = copy pool

    // Compacting the journal hides the deletions so far, so the pool is opened along the way.
    for round in to_delete(edit rng, pool.snapshots(), order).chunks(snapshots / 4) {
      slowest = round.map(snapshot => time(() => thinned.delete_snapshot(snapshot))).max() else 0s
      check(slowest < limit, "{habit}, {order}: each deletion takes under {limit}")
      space = thinned.space()
      within(limit, "{habit}, {order}: opening", () => reopen(edit thinned))
      check(thinned.space() == space, "the report is the same after opening")
    }
  }

  within(limit, "{habit}: rolling back", () => pool.restore_prefix("0", ""))
  within(limit, "{habit}: opening after that", () => reopen(edit pool))
}

pub fn run() {
  var rng = random.new(1)
  for habit in Habit.all { try_habit(edit rng, habit) }
}
