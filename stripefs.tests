// A disk's image can come from anywhere, and a checksum doesn't stop someone who means to forge it.
import ./core/parity { checksum }
import ./tests/outage { Files, cuts, expect_recovers, files_of, make, returns, stale_disks }
import ./tests/outage { stocked_pool, with_disks }

fn pool_with_a_file() -> Pool {
  var pool = Pool.format(List.filled(3, Disk.new(16)))
  pool.write("text", "Sea view")
  pool
}

fn Pool.with_entry(take self, entry: [u8]) -> List<Disk> {
  @journal.append(edit @array, edit @ledger, @label.record_size, entry)
  @write_labels(@label.generation + 1)
  @close()
}

test "a catalog that no pool would write is refused" {
  pool = pool_with_a_file()
  forged = each(
    Change.put("shares a stripe", pool.catalog.find("text").pieces),
    Change.put("leaves no room for the journal".repeat(150), []),
    Change.remove("isn't there"),
  )

  expect Pool.open(pool.with_entry(forged.encode())) fails :damaged_catalog
}

test "a forged label is refused, or gives a pool that works" {
  var disks = pool_with_a_file().close()
  at = each(8..72)
  bits = each(u8(0x01), 0x02, 0xff)
  for edit disk in disks {
    var sector = copy disk.image()[..512]
    sector[at] ^= bits
    sector.store_le64(0, checksum(sector[8..]))
    expect disk.write(0, sector)
  }

  var pool = Pool.open(disks) catch _ { return }
  pool.write("other", "Hill view")
  expect pool.read("other") == "Hill view".bytes
}

test "a pool whose catalog is lost doesn't open" {
  var pool = pool_with_a_file()
  for at in 0..2 {
    for sector in 1..16 { pool.disk(at).make_unreadable(sector) }
  }

  pool.disk(2).make_unreadable(1)
  expect Pool.open(pool.close()) fails :damaged_catalog
}

test "a pool isn't made on a disk that's offline" {
  var disks = List.filled(3, Disk.new(16))
  disks[2].unplug()
  expect Pool.format(disks) fails :offline(2)
}

expect "{Error.damaged(["a", "b"])}" == "too damaged to recover: a, b"

// A failed `open` doesn't give its disks back, so these tests take its two steps themselves.
fn disks_after_open(take disks: List<Disk>) -> List<Disk> {
  var pool = load_newest(disks)
  pool.get_ahead() catch :interrupted {}
  pool.close()
}

// The disks after each power failure in a change, and the files that they may hold.
fn cut_changes(pool: Pool, change: outage.Change) -> List<(List<Disk>, List<Files>)> {
  var done = copy pool
  make(edit done, change)
  cuts(pool.close(), done.close()).map(disks => {
    var cut = with_disks(pool, disks), allowed: List<Files> = [files_of(done)]
    make(edit cut, change) catch :interrupted { allowed.push(files_of(pool)) }
    (cut.close(), allowed)
  })
}

fn offline(disks: [Disk]) -> List<Int> {
  List.filled_by(disks.size, at => Int(at)).filter(at => not disks[at].is_online)
}

test "the power can fail in a change, and again as the pool is opened" {
  set_time_limit(120s)
  for (first, allowed) in cut_changes(stocked_pool(3), each(:write, :remove)) {
    for back in returns(first) {
      for disks in cuts(back, disks_after_open(back)) {
        expect_recovers(disks_after_open(disks), allowed, suspect: offline(first))
      }
    }
  }
}

test "it can fail in a change, and again in the next" {
  set_time_limit(120s)
  for (first, _) in cut_changes(stocked_pool(3), each(:write, :remove)) {
    for back in returns(first) {
      for (second, allowed) in cut_changes(Pool.open(back), :create) {
        expect_recovers(second, allowed, suspect: offline(first))
      }
    }
  }
}

// The proof would also hold if its conditions were never met.
expect reads_back_without(stocked_pool(4), "photo", "Sea view".repeat(700), each(0..4)) == true
