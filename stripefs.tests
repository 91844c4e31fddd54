// A disk's image can come from anywhere, and a checksum doesn't stop someone who means to forge it.
import random
import ./core/parity { checksum }
import ./tests/helpers/calls { FileChange, make }
import ./tests/helpers/checks { Views, views_of }
import ./tests/helpers/outages { cuts, expect_recovers, offline, returns, stale_disks, with_disks }
import ./tests/helpers/pools { formatted, noise, opened, tiny_pool }

fn pool_with_a_file() -> Pool {
  var pool = formatted(List.filled(3, Disk.new(16)))
  pool.write("text", "Sea view")
  pool
}

fn Pool.with_entry(take self, entry: [u8]) -> List<Disk> {
  @journal.append(edit @array, edit @ledger, @label.record_size, entry)
  @write_labels(@label.generation + 1)
  @close()
}

test "a catalog that no pool would write is refused" {
  pool = pool_with_a_file()
  piece = pool.catalog.find("text").pieces[0]
  forged = each(
    Change.put("overlaps a stripe", [
      Piece { ..piece, pointer: Pointer { ..piece.pointer, size: 9 } },
    ]),
    Change.put("is at a stripe's place", [
      Piece { ..piece, pointer: Pointer { ..piece.pointer, checksum: 0 } },
    ]),
    Change.put("has a record's bytes twice", [piece, Piece { ..piece, offset: piece.size }]),
    Change.put("leaves no room for the journal".repeat(150), []),
    Change.remove("isn't there"),
    Change.delete_snapshot("isn't there"),
  )

  expect opened(pool.with_entry(forged.encode())) fails :damaged_catalog
}

test "a forged label is refused, or gives a pool that works" {
  var disks = pool_with_a_file().close()
  at = each(8..72)
  bits = each(u8(0x01), 0x02, 0xff)
  for edit disk in disks {
    var sector = copy disk.image()[..512]
    sector[at] ^= bits
    sector.store_le64(0, checksum(sector[8..]))
    expect disk.write(0, sector)
  }

  var pool = opened(disks) catch _ { return }
  pool.write("other", "Hill view")
  expect pool.read("other") == "Hill view".bytes
}

test "a pool whose catalog is lost doesn't open" {
  var pool = pool_with_a_file()
  for at in 0..2 {
    for sector in 1..16 { pool.disk(at).make_unreadable(sector) }
  }

  pool.disk(2).make_unreadable(1)
  expect opened(pool.close()) fails :damaged_catalog
}

test "a pool isn't made on a disk that's offline" {
  var disks = List.filled(3, Disk.new(16))
  disks[2].unplug()
  expect formatted(disks) fails :offline(2)
}

test "nor on one that goes offline, and so keeps another pool's label" {
  var disks = pool_with_a_file().close()
  disks[2].unplug_after(0)
  expect formatted(disks) fails :offline(2)
}

expect "{Error.damaged(["a", "b"])}" == "too damaged to recover: a, b"

expect "{Error.damaged_in_snapshots(Losses { files: ["a"], in_snapshots: [SnapshotFile { snapshot: "mon", name: "b" }] })}"
  == "too damaged to recover: a, b in the snapshot mon"

fn disks_after_open(take disks: List<Disk>) -> List<Disk> {
  pool = Pool.open(edit disks) catch :interrupted { return disks }
  pool.close()
}

// The disks after each power failure in a change, and the files that they may hold.
fn cut_changes(pool: Pool, change: FileChange) -> List<(List<Disk>, List<Views>)> {
  var done = copy pool
  make(edit done, change.call)
  cuts(pool.close(), done.close()).map(disks => {
    var cut = with_disks(pool, disks), allowed: List<Views> = [views_of(done)]
    make(edit cut, change.call) catch :interrupted { allowed.push(views_of(pool)) }
    (cut.close(), allowed)
  })
}

test "the power can fail in a change, and again as the pool is opened" {
  set_time_limit(120s)
  for (first, allowed) in cut_changes(tiny_pool(3), each(:write, :remove)) {
    for back in returns(first) {
      for disks in cuts(back, disks_after_open(back)) {
        expect_recovers(disks_after_open(disks), allowed, suspect: offline(first))
      }
    }
  }
}

test "it can fail in a change, and again in the next" {
  set_time_limit(120s)
  for (first, _) in cut_changes(tiny_pool(3), each(:write, :remove)) {
    for back in returns(first) {
      for (second, allowed) in cut_changes(opened(back), :create) {
        expect_recovers(second, allowed, suspect: offline(first))
      }
    }
  }
}

// The proofs would also hold if their conditions were never met.
expect reads_back_without(tiny_pool(4), "photo", "Sea view".repeat(700), each(0..4)) == true
expect outlasts_an_update(tiny_pool(4), "photo", "Sea view".repeat(700), "", each(0..4)) == true

type Disks = Int where 3 <= it <= 5

// A disk often lasts, since a pool that loses two at once does little.
fn stop_some(edit rng: random.Rng, edit disks: [Disk]) {
  for edit disk in disks {
    if rng.chance(0.6) { disk.unplug_after(rng.below(4)) }
  }
}

fn fail_repeatedly(count: Disks, seed: Int) {
  var rng = random.new(seed), pool = tiny_pool(count)
  var disks = pool.close(), allowed: List<Views> = [views_of(pool)]
  for _ in 0..30 {
    var back = rng.choice(returns(disks)) else panic("all the disks may come back")
    if rng.chance(0.5) {
      stop_some(edit rng, edit back)

      // A stale disk that stops as it's repaired may have the only copy of what another one missed.
      disks = disks_after_open(back) catch :offline(_) {
        expect stale_disks(disks).size >= 2
        continue
      }

      continue
    }

    pool = opened(back)
    expect allowed.has(views_of(pool))
    if offline(back).is_empty() and rng.chance(0.7) { pool.rebuild() }

    // An `open` that was cut short can leave only some labels saying that a disk is stale. So this
    // may come to light only now that another is away.
    if offline(back) is [away] and any at in 0..count { at != away and pool.health(at).is_stale } {
      expect pool.write("text", "refused") fails :offline(away)
      disks = pool.close()
      allowed = [views_of(pool)]
      continue
    }

    // Each change needs its files, and `write_at` needs 300 bytes.
    for name in ["photo", "text"] {
      if (pool.size_of(name) else 0) < 300 { pool.write(name, noise(400)) }
    }

    change = FileChange.all[rng.below(FileChange.all.size)]
    var done = copy pool, stopping = pool.close()
    make(edit done, change.call)
    allowed = [views_of(done)]
    stop_some(edit rng, edit stopping)
    var cut = with_disks(pool, stopping)
    make(edit cut, change.call) catch :interrupted { allowed.push(views_of(pool)) }
    disks = cut.close()
  }

  expect_recovers(disks, allowed, suspect: List.filled_by(count, at => Int(at)))
}

test "the power can fail again and again, while disks come and go" (count: Disks, seed: Int) {
  set_time_limit(120s)
  fail_repeatedly(count, seed)
}

test "so it can in the runs that found labels that disagree, and two stale disks" {
  fail_repeatedly(4, 4_604_112)
  fail_repeatedly(3, -283_159_768_434_283_776)
}
