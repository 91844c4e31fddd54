const geometry = Geometry { disks: 4, sectors_per_disk: 4, sector_size: 512 }

fn pointer_to(start: Size, size: RecordSize) -> Pointer { Pointer { start, size, checksum: 0 } }

test "a record is cut to fit the largest hole" {
  var ledger = Ledger.of(geometry, [pointer_to(6, 1)], []) else panic("the stripe fits")
  expect ledger.allocate(9999) == Slot { start: 0, size: 4 * 512 }
  expect ledger.allocate(9999) == Slot { start: 8, size: 3 * 512 }
  expect ledger.allocate(1) is none
}

test "a stripe is freed when its last byte is dropped" {
  pointer = pointer_to(2, 1000)
  var ledger =
    Ledger.of(geometry, [], [UsedStripe { pointer, used_bytes: 900 }]) else panic("the stripe fits")
  ledger.drop(:live, [Piece { offset: 0, skip: 0, size: 899, pointer }])
  expect ledger.held == Usage { data: 1000, parity: 512, padding: 24 + 512 }
  expect ledger.live_size == 1 and ledger.free_sectors() == 8
  ledger.drop(:live, [Piece { offset: 0, skip: 899, size: 1, pointer }])
  expect ledger.held == Usage {} and ledger.live_size == 0 and ledger.free_sectors() == 12
}

test "a stripe that's shared is held until its last user drops it" {
  pointer = pointer_to(2, 1000)
  whole = Piece { offset: 0, skip: 0, size: 1000, pointer }
  usage = Usage { data: 1000, parity: 512, padding: 24 + 512 }
  var ledger = Ledger.of(geometry, [], [UsedStripe { pointer, used_bytes: 2000 }])
    else panic("the stripe fits")
  ledger.share(:kept, [whole, whole.clip(0, 1)])
  ledger.drop(:live, [whole])
  expect ledger.held == usage and ledger.snapshots == Usage {}
  ledger.drop(:live, [whole])
  expect ledger.held == usage and ledger.snapshots == usage
  ledger.share(:live, [whole])
  expect ledger.held == usage and ledger.snapshots == Usage {}
  ledger.drop(:live, [whole])
  ledger.drop(:kept, [whole])
  expect ledger.snapshots == usage and ledger.free_sectors() == 8
  ledger.drop(:kept, [whole.clip(0, 1)])
  expect ledger.held == Usage {} and ledger.snapshots == Usage {} and ledger.free_sectors() == 12
}

test "stripes that no pool would write are refused" {
  expect Ledger.of(geometry, [pointer_to(each(1, 12, 1 << 56), 1)], []) is none
  stripe = UsedStripe { pointer: pointer_to(0, 1), used_bytes: 1 }
  expect Ledger.of(geometry, [stripe.pointer], [stripe]) is none
  expect Ledger.of(geometry, [], [stripe, stripe]) is none
}
