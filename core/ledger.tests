const geometry = Geometry { disks: 4, sectors_per_disk: 4, sector_size: 512 }

fn pointer_to(start: Size, size: RecordSize) -> Pointer { Pointer { start, size, checksum: 0 } }

test "a record is cut to fit the largest hole" {
  var ledger = Ledger.of(geometry, [pointer_to(6, 1)], []) else panic("the stripe fits")
  expect ledger.allocate(9999) == Slot { start: 0, size: 4 * 512 }
  expect ledger.allocate(9999) == Slot { start: 8, size: 3 * 512 }
  expect ledger.allocate(1) is none
}

test "a stripe is freed when its last byte is dropped" {
  pointer = pointer_to(2, 1000)
  var ledger =
    Ledger.of(geometry, [], [LiveStripe { pointer, live_bytes: 900 }]) else panic("the stripe fits")
  ledger.drop([Piece { offset: 0, skip: 0, size: 899, pointer }])
  expect ledger.files == Usage { data: 1000, parity: 512, padding: 24 + 512 }
  expect ledger.overwritten == 999 and ledger.free_sectors() == 8
  ledger.drop([Piece { offset: 0, skip: 899, size: 1, pointer }])
  expect ledger.files == Usage {} and ledger.overwritten == 0 and ledger.free_sectors() == 12
}

test "stripes that no pool would write are refused" {
  expect Ledger.of(geometry, [pointer_to(each(1, 12, 1 << 56), 1)], []) is none
  stripe = LiveStripe { pointer: pointer_to(0, 1), live_bytes: 1 }
  expect Ledger.of(geometry, [stripe.pointer], [stripe]) is none
  expect Ledger.of(geometry, [], [LiveStripe { ..stripe, live_bytes: 2 }]) is none
}
