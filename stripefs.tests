// Most of these tests use a pool's private fields to forge its disks. An image can come from
// anywhere, and a checksum doesn't stop someone who means to forge it.
import ./core/parity { checksum }
import ./tests/helpers/pools { formatted, opened, tiny_pool }

fn pool_with_a_file() -> Pool {
  var pool = formatted(List.filled(3, Disk.new(16)))
  pool.write("text", "Sea view")
  pool
}

fn Pool.with_entry(take self, entry: [u8]) -> List<Disk> {
  @journal.append(edit @array, edit @ledger, @label.record_size, entry)
  @write_labels(@label.generation + 1)
  @close()
}

test "a catalog that no pool would write is refused" {
  pool = pool_with_a_file()
  piece = pool.catalog.find("text").pieces[0]
  forged = each(
    Change.put("overlaps a stripe", [
      Piece { ..piece, pointer: Pointer { ..piece.pointer, size: 9 } },
    ]),
    Change.put("is at a stripe's place", [
      Piece { ..piece, pointer: Pointer { ..piece.pointer, checksum: 0 } },
    ]),
    Change.put("has a record's bytes twice", [piece, Piece { ..piece, offset: piece.size }]),
    Change.put("leaves no room for the journal".repeat(150), []),
    Change.remove("isn't there"),
    Change.delete_snapshot("isn't there"),
  )

  expect opened(pool.with_entry(entries.encode(forged))) fails :damaged_catalog
}

test "a forged label is refused, or gives a pool that works" {
  var disks = pool_with_a_file().close()
  at = each(8..72)
  bits = each(u8(0x01), 0x02, 0xff)
  for edit disk in disks {
    var sector = copy disk.image()[..512]
    sector[at] ^= bits
    sector.store_le64(0, checksum(sector[8..]))
    expect disk.write(0, sector)
  }

  var pool = opened(disks) catch _ { return }
  pool.write("other", "Hill view")
  expect pool.read("other") == "Hill view".bytes
}

test "a pool whose catalog is lost doesn't open" {
  var pool = pool_with_a_file()
  for at in 0..2 {
    for sector in 1..16 { pool.disk(at).make_unreadable(sector) }
  }

  pool.disk(2).make_unreadable(1)
  expect opened(pool.close()) fails :damaged_catalog
}

test "a pool isn't made on a disk that's offline" {
  var disks = List.filled(3, Disk.new(16))
  disks[2].unplug()
  expect formatted(disks) fails :offline(2)
}

test "nor on one that goes offline, and so keeps another pool's label" {
  var disks = pool_with_a_file().close()
  disks[2].unplug_after(0)
  expect formatted(disks) fails :offline(2)
}

expect "{Error.damaged(["a", "b"])}" == "too damaged to recover: a, b"

expect "{Error.damaged_in_snapshots(Losses { files: ["a"], in_snapshots: [SnapshotFile { snapshot: "mon", name: "b" }] })}"
  == "too damaged to recover: a, b in the snapshot mon"

// The proofs would also hold if their conditions were never met.
expect reads_back_without(tiny_pool(4), "photo", "Sea view".repeat(700), each(0..4)) == true
expect outlasts_an_update(tiny_pool(4), "photo", "Sea view".repeat(700), "", each(0..4)) == true
