fn geometry_of(disks: DiskCount) -> Geometry {
  Geometry { disks, sectors_per_disk: 100, sector_size: 512 }
}

// The plain version deals sectors out one at a time, and opens each row with its parity.
fn dealt_rows(disks: Int, data_sectors: Int) -> List<Int> {
  var widths = List<Int>()
  for _ in 0..data_sectors {
    if widths.is_empty() or widths.last() == disks { widths.push(1) }
    widths[widths.size - 1] += 1
  }

  widths
}

test "a shape has the rows and columns that dealing its sectors out gives" {
  for disks in 3..=9 {
    for data_sectors in 1..=40 {
      shape = geometry_of(disks).shape(data_sectors * 512 - 7)
      widths = dealt_rows(disks, data_sectors)
      expect shape.rows == widths.size and shape.width == widths[0]

      var before = 0
      for column in 0..shape.width {
        expect shape.height(column) == widths.count(width => width > column)
        expect shape.sectors_before(column) == before
        before += shape.height(column)
      }
    }
  }
}

test "a hole is given the largest record that fits in it" {
  for disks in 3..=9 {
    for hole in 2..=60 by 2 {
      geometry = geometry_of(disks)
      size = geometry.bytes_that_fit(hole)
      expect geometry.shape(size).sectors() == hole
      expect geometry.shape(size + 1).sectors() > hole
    }
  }
}

test "parity and padding on five disks" {
  geometry = geometry_of(5)
  expect geometry.usage(1) == Usage { data: 1, parity: 512, padding: 511 }
  expect geometry.usage(512) == Usage { data: 512, parity: 512, padding: 0 }
  expect geometry.usage(513) == Usage { data: 513, parity: 512, padding: 511 + 512 }
  expect geometry.usage(2560) == Usage { data: 2560, parity: 1024, padding: 512 }
  expect geometry.usage(131_072) == Usage { data: 131_072, parity: 32_768, padding: 0 }
}

expect geometry_of(5).capacity() == 494
expect geometry_of(5).locate(0) == Location { disk: 0, sector: 1 }
expect geometry_of(5).locate(13) == Location { disk: 3, sector: 3 }
