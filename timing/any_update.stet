// Once long files have changed since a snapshot, no small change to them may take much longer than
// it does without the snapshot, wherever they differ. Nor may opening the pool, which repeats it.
import random
import stripefs { Pool }
import ../test/checking { check }
import ./helpers { new_pool, reopen, text, time, within }

const entries = 100_000
const rounds = 10_000
const files: List<Text> = ["bookings", "payments"]

// A run of 1,000 entries is at one of these places.
type Place = start | middle | end
type Update = overwrite | overwrite_backward | append_and_cut | write_nothing | rename_to_itself

fn update(edit pool: Pool, edit rng: random.Rng, how: Update, name: Str, first: Int, round: Int) {
  match how {
    :overwrite => pool.write_at(name, (first + rng.below(1000)) * 300, text(round, 1))
    :overwrite_backward => pool.write_at(name, (first + 999 - round % 1000) * 300, text(round, 1))
    :append_and_cut => {
      pool.append(name, text(round, 1))
      pool.truncate(name, entries * 300)
    }
    :write_nothing => pool.write_at(name, 0, "")
    :rename_to_itself => pool.rename(name, name)
  }
}

fn update_all(edit pool: Pool, how: Update, first: Int) {
  var rng = random.new(first)
  for round in 0..rounds {
    for name in files { update(edit pool, edit rng, how, name, first, round) }
  }
}

pub fn run() {
  var plain = new_pool(150_000)
  for name in files {
    plain.write(name, "")
    for number in 0..entries { plain.append(name, text(number, 0)) }
  }

  for place in Place.all {
    first = Int(place) * (entries - 1000) / 2
    var without = copy plain, kept = copy plain
    kept.take_snapshot("mon")
    for name in files { kept.write_at(name, (first + 999) * 300, text(0, 1)) }
    for how in Update.all {
      limit = time(() => update_all(edit without, how, first)) * 5 + 200ms
      within(limit, "{how} at the {place}", () => update_all(edit kept, how, first))
    }

    within(time(() => reopen(edit without)) * 5 + 200ms, "opening", () => reopen(edit kept))
    for name in files {
      check(kept.read(name) == without.read(name), "the live files are the same either way")
      check(kept.read_in("mon", name) == plain.read(name), "the snapshot is as it was")
    }
  }
}
