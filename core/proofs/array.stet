// Lemmas about reading a stripe from its disks.
part of array

// This byte of a column is in one of the missing sectors.
spec fn Site.is_listed(self, missing: [Cell], column: Int, depth: Int) -> Bool {
  any cell in missing {
    top = cell.row * @columns.sector_size
    cell.column == column and top <= depth < top + @columns.sector_size
  }
}

spec fn Site.adds_cells(self, before: [Cell], after: [Cell], column: Int) -> Bool {
  before.is_prefix_of(after) and every at in before.size..after.size {
    after[at].column == column and @columns.has_cell(after[at])
  }
}

// Each byte of the disk's column is in `stripe` or is listed as missing, and nothing is listed if
// it can all be read.
spec fn Site.was_read(self, position: Int, disk: State, stripe: [u8], missing: [Cell]) -> Bool {
  opaque
  column = @column(position)
  top = @top(position)
  is_listed = any cell in missing { cell.column == column }
  has_gap = any depth in 0..@columns.length(column) { disk.gives(top, depth) is none }
  (has_gap or not is_listed)
    and (disk.sector_size != @geometry.sector_size or every depth in 0..@columns.length(column) {
      disk.gives(top, depth) == some(@columns.byte(stripe, column, depth))
        or @is_listed(missing, column, depth)
    })
}

// The columns from `first` to `last` have been read.
spec fn Site.has_read(
  self,
  disks: [State],
  stripe: [u8],
  missing: [Cell],
  first: Int,
  last: Int,
) -> Bool {
  (every cell in missing { first <= cell.column < last and @columns.has_cell(cell) })
    and every at, disk in disks {
      if first <= @column(at) < last { @was_read(at, disk, stripe, missing) }
    }
}

proof fn reading_adds_a_column(
  site: Site,
  disks: [State],
  stripe: [u8],
  missing: [Cell],
  next_stripe: [u8],
  next_missing: [Cell],
  first: Int,
  last: Int,
  column: Int,
) {
  require 0 <= first <= last, column >= 0, column == first - 1 or column == last
  require site.has_read(disks, stripe, missing, first, last)
  require site.columns.agree_outside(stripe, next_stripe, column)
  require site.adds_cells(missing, next_missing, column)
  require every at, disk in disks {
    if site.column(at) == column { site.was_read(at, disk, next_stripe, next_missing) }
  }

  claim site.has_read(disks, next_stripe, next_missing, min(first, column), max(last, column + 1))

  prove every at, disk in disks {
    if first <= site.column(at) < last { site.was_read(at, disk, next_stripe, next_missing) }
  } by {
    parity.other_columns_are_the_same(site.columns, stripe, next_stripe, column, site.column(at))
  }
}

// The column of a faulty disk. If the stripe misses that disk, any column will do.
spec fn Site.blamed(self, faulty: Int) -> Int {
  if @touches(faulty) { @column(faulty) } else { 0 }
}

proof fn a_held_column_is_read_whole(
  site: Site,
  at: Int,
  disk: State,
  stripe: [u8],
  missing: [Cell],
  original: [u8],
) {
  require site.touches(at),
    site.was_read(at, disk, stripe, missing),
    site.is_held(original, at, disk)

  claim every cell in missing { cell.column != site.column(at) }
  claim site.columns.is_same_column(original, stripe, site.column(at))
}

// Each column that has been read is right, unless it's the faulty disk's.
proof fn held_columns_are_right(
  site: Site,
  disks: [State],
  stripe: [u8],
  missing: [Cell],
  original: [u8],
  faulty: Int,
  first: Int,
) {
  spec width = site.columns.shape.width

  require disks.size == site.geometry.disks, width <= disks.size, first >= 0
  require site.has_read(disks, stripe, missing, first, width)
  require site.is_held_without(original, faulty, disks)

  claim every column in first..width {
    column == site.column(faulty)
      or (site.columns.is_same_column(original, stripe, column)
        and every cell in missing { cell.column != column })
  } by {
    at = site.geometry.disk_of(site.start, column)
    a_held_column_is_read_whole(site, at, disks[at], stripe, missing, original)
  }
}

proof fn honest_data_is_right(
  site: Site,
  disks: [State],
  stripe: [u8],
  original: [u8],
  faulty: Int,
) {
  spec columns = site.columns
  spec width = columns.shape.width

  require disks.size == site.geometry.disks, width <= disks.size, 0 <= faulty < disks.size
  require stripe.size == columns.end(), columns.has_parity(original)
  require site.has_read(disks, stripe, [], 1, width)
  require site.is_held_without(original, faulty, disks)
  require site.is_honest(original, faulty, disks[faulty]) or not site.has_data_on(faulty)

  claim columns.data_of(stripe) == columns.data_of(original)

  held_columns_are_right(site, disks, stripe, [], original, faulty, 1)

  parity.columns_make_up_the_stripe(columns, original, stripe, 1, width, -1)
}

proof fn one_disk_damages_one_column(
  site: Site,
  disks: [State],
  stripe: [u8],
  missing: [Cell],
  original: [u8],
  faulty: Int,
) {
  spec columns = site.columns
  spec width = columns.shape.width

  require disks.size == site.geometry.disks, width <= disks.size, 0 <= faulty < disks.size
  require stripe.size == columns.end(), columns.has_parity(original)
  require site.has_read(disks, stripe, missing, 0, width)
  require site.is_held_without(original, faulty, disks)

  claim columns.only_damages(original, stripe, missing, site.blamed(faulty))
  claim if site.is_honest(original, faulty, disks[faulty]) {
    columns.is_reported(original, stripe, missing, site.blamed(faulty))
  }

  held_columns_are_right(site, disks, stripe, missing, original, faulty, 0)
  parity.columns_make_up_the_stripe(columns, original, stripe, 0, width, site.blamed(faulty))

  prove columns.agree_outside(original, stripe, site.blamed(faulty))
}

// A disk has its part right exactly when all of it was read, and was the same.
proof fn what_was_found_shows_what_is_held(
  site: Site,
  at: Int,
  disk: State,
  found: [u8],
  missing: [Cell],
  stripe: [u8],
) {
  spec column = site.column(at)

  require site.touches(at), site.was_read(at, disk, found, missing)

  claim disk.sector_size != site.geometry.sector_size
    or site.is_held(stripe, at, disk)
      == (not missing.any(cell => cell.column == column)
        and site.columns.is_same_column(stripe, found, column))
}

// The disk that's offline, or any if none is.
spec fn absentee(disks: [State]) -> Int { disks.find_where(disk => not disk.is_online) else 0 }

proof fn a_missing_disk_is_honest(site: Site, stripe: [u8], disks: [State]) {
  spec lost = absentee(disks)

  claim if disks.size > 0 and site.is_kept(stripe, disks) and are_enough(site.geometry, disks) {
    0 <= lost < disks.size
      and site.is_held_without(stripe, lost, disks)
      and site.is_honest(stripe, lost, disks[lost])
  }
}

// Each byte of a disk's part is in a sector that has one of the stripe's own addresses.
pub proof fn a_part_is_in_its_stripe(
  geometry: Geometry,
  start: Size,
  size: RecordSize,
  position: Int,
  byte: Int,
) {
  spec site = site_of(geometry, start, size)
  spec sector = byte / geometry.sector_size
  spec depth = byte - site.top(position) * geometry.sector_size

  require 0 <= position < geometry.disks, site.touches(position)
  require 0 <= depth < site.columns.length(site.column(position))

  claim sector >= 1 and geometry.spans(start, size, (sector - 1) * geometry.disks + position)

  column = site.column(position)
  top = site.top(position)
  height = geometry.shape(size).height(column)
  prove top >= 1 and (top - 1) * geometry.disks + position == start + column
  prove top <= sector < top + height
}

// A disk keeps its part of a stripe through a write to other bytes.
proof fn a_part_outlasts_a_write(
  site: Site,
  stripe: [u8],
  position: Int,
  disk: State,
  before: State,
  first: Int,
  bytes: [u8],
) {
  spec top = site.top(position) * disk.sector_size

  require disk.only_took(before, first, bytes),
    disk.is_online,
    site.is_held(stripe, position, before)
  require every byte in top..top + site.part(stripe, position).size {
    not (0 <= byte - first * disk.sector_size < bytes.size)
  }

  claim site.is_held(stripe, position, disk)

  part = site.part(stripe, position)
  prove every depth in 0..part.size { disk.gives(site.top(position), depth) == some(part[depth]) }
}

proof fn a_write_spares_other_stripes(
  geometry: Geometry,
  start: Size,
  size: RecordSize,
  written: [u8],
  disks: [State],
  before: [State],
  other: Pointer,
) {
  spec site = site_of(geometry, start, size)
  spec there = site_of(geometry, other.start, other.size)

  require disks.size == before.size, disks.size == geometry.disks
  require every at, disk in disks { site.was_sent(written, at, disk, before[at]) }
  require geometry.are_apart(start, size, other.start, other.size)

  claim still_have(geometry, disks, before, other)

  prove every stripe: List<u8> {
    every at, disk in disks {
      if there.is_kept(stripe, before)
          and disk.is_online
          and disk.sector_size == geometry.sector_size {
        there.is_held(stripe, at, disk)
      }
    }
  } by {
    if site.touches(at) and there.touches(at) {
      top = there.top(at) * geometry.sector_size
      prove every byte in top..top + there.part(stripe, at).size {
        not (0 <= byte - site.top(at) * geometry.sector_size < site.part(written, at).size)
      } by {
        a_part_is_in_its_stripe(geometry, start, size, at, byte)
        a_part_is_in_its_stripe(geometry, other.start, other.size, at, byte)
      }

      a_part_outlasts_a_write(
        there,
        stripe,
        at,
        disk,
        before[at],
        site.top(at),
        site.part(written, at),
      )
    }
  }
}

proof fn a_sector_spares_other_stripes(
  geometry: Geometry,
  address: Size,
  bytes: [u8],
  disks: [State],
  before: [State],
  other: Pointer,
) {
  spec site = site_of(geometry, other.start, other.size)
  spec place = geometry.locate(address)

  require disks.size == before.size, disks.size == geometry.disks
  require bytes.size == geometry.sector_size, not geometry.spans(other.start, other.size, address)
  require every at, disk in disks {
    if at == place.disk {
      disk.only_took(before[at], place.sector, bytes)
    } else {
      identical(disk, before[at])
    }
  }

  claim still_have(geometry, disks, before, other)

  prove every stripe: List<u8> {
    every at, disk in disks {
      if site.is_kept(stripe, before)
          and disk.is_online
          and disk.sector_size == geometry.sector_size {
        site.is_held(stripe, at, disk)
      }
    }
  } by {
    if at == place.disk and site.touches(at) {
      top = site.top(at) * geometry.sector_size
      prove every byte in top..top + site.part(stripe, at).size {
        not (0 <= byte - place.sector * geometry.sector_size < bytes.size)
      } by {
        a_part_is_in_its_stripe(geometry, other.start, other.size, at, byte)
      }

      a_part_outlasts_a_write(site, stripe, at, disk, before[at], place.sector, bytes)
    }
  }
}

// The disk has taken nothing but a label, if that.
pub spec fn only_took_a_label(geometry: Geometry, disk: State, before: State) -> Bool {
  any bytes: List<u8> {
    bytes.size == geometry.sector_size and disk.only_took(before, 0, bytes)
  }
}

pub proof fn labels_spare_every_stripe(
  geometry: Geometry,
  disks: [State],
  before: [State],
  pointer: Pointer,
) {
  spec site = site_of(geometry, pointer.start, pointer.size)

  require disks.size == before.size, disks.size == geometry.disks
  require every at, disk in disks { only_took_a_label(geometry, disk, before[at]) }

  claim still_have(geometry, disks, before, pointer)

  prove every stripe: List<u8> {
    every at, disk in disks {
      every bytes: List<u8> {
        if site.is_kept(stripe, before)
            and disk.is_online
            and disk.sector_size == geometry.sector_size
            and bytes.size == geometry.sector_size
            and disk.only_took(before[at], 0, bytes) {
          site.is_held(stripe, at, disk)
        }
      }
    }
  } by {
    a_part_outlasts_a_write(site, stripe, at, disk, before[at], 0, bytes)
  }
}
