import random
import ./layout { Geometry }

type Disks = Int where 3 <= it <= 7
type Sectors = Int where 1 <= it <= 20

fn columns_of(disks: Disks, sectors: Sectors) -> Columns {
  geometry = Geometry { disks, sectors_per_disk: 100, sector_size: 512 }
  Columns { shape: geometry.shape(sectors * 512), sector_size: 512 }
}

// The plain version finds each column's height by dealing sectors out, and XORs a byte at a time.
fn plain_stripe(disks: Disks, data: [u8]) -> List<u8> {
  var heights = List.filled(disks - 1, 0)
  for sector in 0..data.size / 512 { heights[sector % (disks - 1)] += 1 }
  var parity = List.filled(heights[0] * 512, u8(0)), next = 0
  for height in heights {
    for at in 0..height * 512 {
      parity[at] ^= data[next]
      next += 1
    }
  }

  concat([parity, data])
}

fn random_data(sectors: Sectors, seed: Int) -> List<u8> {
  var rng = random.new(seed)
  rng.bytes(sectors * 512)
}

fn garble(columns: Columns, edit stripe: [u8], cell: Cell) {
  stripe[columns.start_of(cell) + 17 * cell.column + cell.row] ^= 0x5a
}

test "parity agrees with the plain version" (disks: Disks, sectors: Sectors, seed: Int) {
  columns = columns_of(disks, sectors)
  data = random_data(sectors, seed)
  var parity = List.filled(columns.parity_size(), u8(9))
  compute(columns, data, edit parity)
  expect concat([parity, data]) == plain_stripe(disks, data)
}

test "each row can lose any sector, or else have one column lie" (
  disks: Disks,
  sectors: Sectors,
  seed: Int,
) {
  columns = columns_of(disks, sectors)
  data = random_data(sectors, seed)
  sound = plain_stripe(disks, data)
  var rng = random.new(seed)
  for liar in 0..columns.shape.width {
    var stripe = copy sound, missing = List<Cell>()
    for row in 0..columns.shape.rows {
      is_missing = rng.chance(0.5)
      cell = Cell { column: if is_missing { rng.below(columns.shape.width) } else { liar }, row }
      if row >= columns.shape.height(cell.column) { continue }
      garble(columns, edit stripe, cell)
      if is_missing { missing.push(cell) }
    }

    expect recover(columns, edit stripe, missing, checksum(data), rng.below(columns.shape.width))
    expect stripe == sound
  }
}

test "two bad sectors in a row can't be recovered" (disks: Disks, sectors: Sectors, seed: Int) {
  columns = columns_of(disks, sectors)
  data = random_data(sectors, seed)
  cells = [Cell { column: 0, row: 0 }, Cell { column: columns.shape.width - 1, row: 0 }]
  for reported in 0..=2 {
    var stripe = plain_stripe(disks, data)
    for cell in cells { garble(columns, edit stripe, cell) }
    expect not recover(columns, edit stripe, cells[..reported], checksum(data), 0)
  }
}

test "the last row's parity is mended along with a short column" {
  columns = columns_of(4, 4)
  data = random_data(4, 1)
  var stripe = plain_stripe(4, data)
  garble(columns, edit stripe, Cell { column: 3, row: 0 })
  garble(columns, edit stripe, Cell { column: 0, row: 1 })
  expect recover(columns, edit stripe, [], checksum(data), 0)
  expect stripe == plain_stripe(4, data)
}
