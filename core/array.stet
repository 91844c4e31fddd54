// Writes stripes to a set of disks, and reads them back, repairing what it finds wrong.
part terms/array, proofs/array

import crc
import ./disk { Disk, State }
import ./layout { Geometry, RecordSize, max_record_size }
import ./parity { Cell, Columns, checksum }

// Finds a record, and says whether what was found is right. The checksum covers the record and the
// zeros that fill its last sector.
pub data Pointer { start: Size, size: RecordSize, checksum: u64 }

// What has been seen of one disk. Each count is of stripes.
pub data Health {
  // The disk has missed writes, so it can't stand in for another until it's rebuilt.
  is_stale: Bool = false,
  // The disk was online, but couldn't read a sector.
  read_errors: Int = 0,
  // The disk returned wrong bytes, and wasn't stale.
  checksum_errors: Int = 0,
  // The disk's part of the stripe was rewritten.
  repairs: Int = 0,
}

pub data Member { disk: Disk, health: Health = Health {} }

// A disk that fails a write is taken offline, so a disk that's still online after a series of
// writes has taken them all.
pub fn Member.write(edit self, sector: Size, bytes: [u8]) -> ignorable Bool {
  claim was_given(@disk.state(), (old self).disk.state(), sector, bytes)

  if @disk.write(sector, bytes) { return true }
  @disk.unplug()
  @health.is_stale = true
  false
}

// A disk that's being filled, to take over from the member at a position.
pub data Spare { position: Size, member: Member }

pub type Array {
  pub readonly geometry: Geometry,
  pub members: List<Member>,
  // A read that checks a stripe's parity writes that position's part to the spare. The member there
  // is only read, since a write that it failed would take it offline while it's still needed.
  pub spare: Spare? = none,
  // These are kept between calls only to save allocating them.
  buffer: List<u8> = [],
  as_found: List<u8> = [],
}

pub fn Array.new(geometry: Geometry, take members: List<Member>) -> Array {
  require members.size == geometry.disks

  Array { geometry, members }
}

pub fn Array.into_disks(take self) -> List<Disk> { disks_of(take @members) }

pub fn disks_of(take members: List<Member>) -> List<Disk> {
  claim identical(result, members.map(member => member.disk))

  var disks = List<Disk>()
  for member in take members { disks.push(take member.disk) }
  disks
}

fn columns_of(geometry: Geometry, size: RecordSize) -> Columns {
  Columns { shape: geometry.shape(size), sector_size: geometry.sector_size }
}

// Writes a record as a whole stripe. A disk that doesn't take its part is marked as stale.
pub fn Array.write(edit self, start: Size, record: [u8]) -> Pointer {
  require 1 <= record.size <= max_record_size, @members.size == @geometry.disks

  claim Disk.read never called

  // Each disk is sent its part of the stripe, where the layout says, and nothing else.
  spec site = site_of(old @geometry, start, record.size)
  claim @geometry == old @geometry and @members.size == old @members.size
  claim result.start == start and result.size == record.size
  claim site.columns.is_sound(site.stripe_of(record), result.checksum)
  claim every at in 0..@members.size {
    site.was_sent(
      site.stripe_of(record),
      at,
      @members[at].disk.state(),
      (old @members)[at].disk.state(),
    )
  }

  // So the disks that are online have it, and still have every stripe at other addresses.
  claim site.is_kept(site.stripe_of(record), states(@members))
  claim every other: Pointer {
    if @geometry.are_apart(start, record.size, other.start, other.size) {
      @still_has(old self, other)
    }
  } by {
    a_write_spares_other_stripes(
      @geometry,
      start,
      record.size,
      site.stripe_of(record),
      states(@members),
      states(old @members),
      other,
    )
  }

  columns = columns_of(@geometry, record.size)
  parity_size = columns.parity_size()
  @buffer.grow_to(columns.total_size(), 0)
  edit stripe = @buffer[..columns.total_size()]
  sum = if parity_size + record.size == stripe.size {
    write_columns(@geometry, edit @members, start, columns, record, edit stripe[..parity_size])
  } else {
    stripe[parity_size..parity_size + record.size].copy_from(record)
    stripe[parity_size + record.size..].fill(0)
    write_columns(
      @geometry,
      edit @members,
      start,
      columns,
      stripe[parity_size..],
      edit stripe[..parity_size],
    )
  }

  Pointer { start, size: record.size, checksum: sum }
}

// Returns the data's checksum.
fn write_columns(
  geometry: Geometry,
  edit members: [Member],
  start: Size,
  columns: Columns,
  data: [u8],
  edit scratch: [u8],
) -> u64 {
  spec site = Site { geometry, start, columns }

  proved require columns.shape.width <= geometry.disks, scratch.size == columns.length(0)
  proved require scratch.size + data.size == columns.end()

  claim columns.is_sound(columns.with_parity(data), result)
  claim every at in 0..min(members.size, geometry.disks) {
    site.was_sent(
      columns.with_parity(data),
      at,
      members[at].disk.state(),
      (old members)[at].disk.state(),
    )
  }

  parity.compute(columns, data, edit scratch)
  for column in 0..columns.shape.width {
    invariant every at in 0..min(members.size, geometry.disks) {
      if site.column(at) < column {
        site.was_sent(scratch + data, at, members[at].disk.state(), (old members)[at].disk.state())
      } else {
        identical(members[at], (old members)[at])
      }
    }

    top = geometry.locate_column(start, column)
    at = columns.start(column) - scratch.size
    bytes = if column == 0 { scratch[..] } else { data[at..at + columns.size(column)] }
    prove bytes == columns.part(scratch + data, column)
    members[top.disk].write(top.sector, bytes)
  }

  checksum(data)
}

// Writes zeros to every address of these stripes. That includes a sector of padding, which still
// has whatever was there before. Returns a disk that didn't take all of its zeros, if any didn't.
pub fn Array.wipe(edit self, pointers: [Pointer]) -> Size? {
  require @members.size == @geometry.disks

  claim @geometry == old @geometry and @members.size == old @members.size
  claim @has_wiped(pointers, result)
  claim every other: Pointer {
    if @are_all_apart(pointers, other) { @still_has(old self, other) }
  }

  zeros = List.filled(@geometry.sector_size, u8(0))
  var missed: Size? = none
  for done, pointer in pointers {
    for address in pointer.start..pointer.start + @geometry.shape(pointer.size).sectors() {
      invariant @has_wiped(pointers[..done], missed)
      invariant every at, member in @members {
        if missed is none or member.disk.is_online {
          every earlier in pointer.start..address {
            is_blank_at(@geometry, at, member.disk.state(), earlier)
          }
        }
      }

      invariant every other: Pointer {
        if @are_all_apart(pointers, other) { @still_has(old self, other) }
      }

      if wipe_sector(@geometry, edit @members, address, zeros) is some(at) { missed = at }
    }
  }

  missed
}

// Returns the sector's disk if it didn't take the zeros.
fn wipe_sector(geometry: Geometry, edit members: [Member], address: Size, zeros: [u8]) -> Size? {
  proved require members.size == geometry.disks, zeros.size == geometry.sector_size
  proved require every byte in zeros { byte == 0 }

  claim if result is some(at) { at < members.size and not members[at].disk.is_online }
  claim every at, member in members {
    (result == some(at) or is_blank_at(geometry, at, member.disk.state(), address))
      and ((old members)[at].disk.is_online or not member.disk.is_online)
      and every other: Int {
        if is_blank_at(geometry, at, (old members)[at].disk.state(), other) {
          is_blank_at(geometry, at, member.disk.state(), other)
        }
      }
  }

  claim every other: Pointer {
    if not geometry.spans(other.start, other.size, address) {
      still_have(geometry, states(members), states(old members), other)
    }
  } by {
    a_sector_spares_other_stripes(
      geometry,
      address,
      zeros,
      states(members),
      states(old members),
      other,
    )
  }

  place = geometry.locate(address)
  if members[place.disk].write(place.sector, zeros) { none } else { place.disk }
}

// Whether a read looks at the parity of a stripe whose data is sound. `without_repair` doesn't, and
// also leaves any damage that it meets.
pub type Depth = without_repair | data_only | with_parity

// Passes the record to `receive`, or returns false if the stripe is too damaged to recover.
pub fn Array.read(edit self, pointer: Pointer, depth: Depth, receive: fn([u8])) -> Bool {
  claim never uses Disk.write except [repair_column]
  claim @geometry == old @geometry and @keeps_outgoing(old self)
  claim fetch(pointer: pointer, depth: depth) returned result
  claim if depth is :without_repair { identical(states(@members), states(old @members)) }

  columns = columns_of(@geometry, pointer.size)
  @buffer.grow_to(columns.total_size(), 0)
  edit stripe = @buffer[..columns.total_size()]
  if not fetch(@geometry, edit @members, edit @spare, pointer, depth, edit stripe, edit @as_found) {
    return false
  }

  receive(record_in(stripe[columns.parity_size()..], pointer))
  true
}

fn record_in(data: [u8], pointer: Pointer) -> [u8] {
  require pointer.size <= data.size
  proved require checksum(data) == pointer.checksum

  data[..pointer.size]
}

// Reads a stripe, and repairs it if it has to. Returns false if it's too damaged to recover.
fn fetch(
  geometry: Geometry,
  edit members: [Member],
  edit spare: Spare?,
  pointer: Pointer,
  depth: Depth,
  edit stripe: [u8],
  edit as_found: List<u8>,
) -> Bool {
  spec site = site_of(geometry, pointer.start, pointer.size)
  spec before = states(old members)

  require members.size == geometry.disks
  proved require stripe.size == site.columns.end()

  claim if result {
    crc.crc64_of(0, site.columns.data_of(stripe)) == pointer.checksum
  }

  // It succeeds whatever is wrong with any one disk. Unless that disk lies, the data is exactly
  // what was written, and any repair is made from that.
  claim every original: List<u8> {
    every faulty in 0..before.size {
      if site.columns.is_sound(original, pointer.checksum)
          and site.is_held_without(original, faulty, before) {
        result
          and if site.is_honest(original, faulty, before[faulty]) {
            site.columns.data_of(stripe) == site.columns.data_of(original)
              and (stripe == original or identical(states(members), before))
          }
      }
    }
  }

  // Nothing that a stale disk holds can change the data, even if it has the right checksum.
  claim every original: List<u8> {
    every stale in 0..before.size {
      if site.columns.is_sound(original, pointer.checksum)
          and site.is_held_without(original, stale, before)
          and is_only_stale(old members, stale) {
        result and site.columns.data_of(stripe) == site.columns.data_of(original)
      }
    }
  }

  // With one disk missing and nothing else wrong, it gives the data and writes nothing.
  claim every original: List<u8> {
    if site.columns.is_sound(original, pointer.checksum)
        and site.is_kept(original, before)
        and are_enough(geometry, before) {
      result
        and site.columns.data_of(stripe) == site.columns.data_of(original)
        and identical(states(members), before)
    }
  } by {
    a_missing_disk_is_honest(site, original, before)
  }

  // Either the disks are repaired from a stripe whose checksum and parity are both right, or
  // nothing is written. A read of the parity that succeeds always repairs.
  claim (result
      and site.columns.is_sound(stripe, pointer.checksum)
      and site.was_repaired(stripe, states(members), before, old spare)
      and site.was_copied(stripe, before, spare, old spare))
    or (identical(states(members), before)
      and identical(spare, old spare)
      and not (result and depth is :with_parity))

  claim if depth is :without_repair { identical(states(members), before) }
  claim is_outgoing_as_stale(members, old members, old spare)

  columns = columns_of(geometry, pointer.size)
  var missing = List<Cell>()
  for column in 1..columns.shape.width {
    invariant identical(states(members), before) and are_as_stale(members, old members)

    // Each byte of the columns so far is as its disk has it, or is listed as missing.
    invariant site.has_read(before, stripe, missing, 1, column)

    read_column(geometry, edit members, pointer, column, edit stripe, edit missing)
  }

  // What a stale disk holds may be an older record with the same checksum, so parity decides.
  if depth is not :with_parity
      and missing.is_empty()
      and not has_stale_data(geometry, members, pointer)
      and checksum(stripe[columns.parity_size()..]) == pointer.checksum {
    prove every original: List<u8> {
      every faulty in 0..before.size {
        if site.columns.has_parity(original)
            and site.is_held_without(original, faulty, before)
            and site.is_honest(original, faulty, before[faulty]) {
          columns.data_of(stripe) == columns.data_of(original)
        }
      }
    } by {
      honest_data_is_right(site, before, stripe, original, faulty)
    }

    return true
  }

  spec data_read = stripe
  spec data_missing = missing
  read_column(geometry, edit members, pointer, 0, edit stripe, edit missing)
  proof reading_adds_a_column(
    site,
    before,
    data_read,
    data_missing,
    stripe,
    missing,
    1,
    columns.shape.width,
    0,
  )
  prove every original: List<u8> {
    every faulty in 0..before.size {
      if site.columns.has_parity(original) and site.is_held_without(original, faulty, before) {
        site.blamed(faulty) < columns.shape.width
          and columns.only_damages(original, stripe, missing, site.blamed(faulty))
          and if site.is_honest(original, faulty, before[faulty]) {
            columns.is_reported(original, stripe, missing, site.blamed(faulty))
          }
      }
    }
  } by {
    one_disk_damages_one_column(site, before, stripe, missing, original, faulty)
  }

  as_found.clear()
  as_found.extend(stripe)
  suspect = likeliest_liar(geometry, members, pointer)
  if not parity.recover(columns, edit stripe, missing, pointer.checksum, suspect) { return false }
  if depth is :without_repair { return true }
  repair(geometry, edit members, edit spare, pointer, stripe, as_found, missing)
  true
}

// Reads a column into its place in `stripe`, and lists the sectors that couldn't be read.
fn read_column(
  geometry: Geometry,
  edit members: [Member],
  pointer: Pointer,
  column: Size,
  edit stripe: [u8],
  edit missing: List<Cell>,
) {
  spec site = site_of(geometry, pointer.start, pointer.size)

  proved require members.size == geometry.disks, column < site.columns.shape.width
  proved require every cell in missing { cell.column != column }

  claim identical(states(members), states(old members)) and are_as_stale(members, old members)
  claim site.columns.agree_outside(old stripe, stripe, column)
  claim site.adds_cells(old missing, missing, column)
  claim every at in 0..members.size {
    if site.column(at) == column { site.was_read(at, members[at].disk.state(), stripe, missing) }
  }

  columns = columns_of(geometry, pointer.size)
  top = geometry.locate_column(pointer.start, column)
  edit member = members[top.disk]
  edit into = stripe[columns.start(column)..][..columns.size(column)]
  if member.disk.read(top.sector, edit into) { return }
  if member.disk.is_online { member.health.read_errors += 1 }

  // The column's other sectors may be needed to recover a loss on another disk.
  for row in 0..columns.shape.height(column) {
    invariant site.adds_cells(old missing, missing, column)
    invariant member.disk.sector_size != geometry.sector_size
      or every depth in 0..row * geometry.sector_size {
        member.disk.state().gives(top.sector, depth) == into.get(depth)
          or site.is_listed(missing, column, depth)
      }

    edit sector = into.chunk(row, geometry.sector_size)
    if not member.disk.read(top.sector + row, edit sector) {
      // What an earlier call left in the buffer mustn't decide whether this stripe can be read.
      sector.fill(0)
      missing.push(Cell { column, row })
    }
  }
}

// Writes back a recovered stripe, wherever it differs from what was found.
fn repair(
  geometry: Geometry,
  edit members: [Member],
  edit spare: Spare?,
  pointer: Pointer,
  stripe: [u8],
  as_found: [u8],
  missing: [Cell],
) {
  spec site = site_of(geometry, pointer.start, pointer.size)
  spec before = states(old members)

  proved require members.size == geometry.disks, as_found.size == stripe.size
  proved require site.columns.is_sound(stripe, pointer.checksum)
  proved require site.has_read(before, as_found, missing, 0, site.columns.shape.width)

  claim site.was_repaired(stripe, states(members), before, old spare)
  claim site.was_copied(stripe, before, spare, old spare)
  claim is_outgoing_as_stale(members, old members, old spare)

  for column in 0..geometry.shape(pointer.size).width {
    invariant every at in 0..members.size {
      if site.column(at) < column and not covers(old spare, at) {
        site.was_mended(stripe, at, members[at].disk.state(), before[at])
      } else {
        identical(members[at].disk.state(), before[at])
      }
    }

    invariant if old spare is some(was)
        and was.position < members.size
        and site.column(was.position) < column {
      site.was_copied(stripe, before, spare, old spare)
    } else {
      identical(spare, old spare)
    }

    is_missing = missing.any(cell => cell.column == column)
    spec at = geometry.disk_of(pointer.start, column)
    proof what_was_found_shows_what_is_held(site, at, before[at], as_found, missing, stripe)
    repair_column(geometry, edit members, edit spare, pointer, column, stripe, as_found, is_missing)
  }
}

// Rewrites a column from the recovered stripe, if it was missing or wrong. If its disk has a spare,
// the column always goes there instead.
fn repair_column(
  geometry: Geometry,
  edit members: [Member],
  edit spare: Spare?,
  pointer: Pointer,
  column: Size,
  stripe: [u8],
  as_found: [u8],
  is_missing: Bool,
) {
  spec site = site_of(geometry, pointer.start, pointer.size)
  spec position = geometry.disk_of(pointer.start, column)
  spec before = (old members)[position].disk.state()

  proved require members.size == geometry.disks, column < site.columns.shape.width
  proved require as_found.size == stripe.size, site.columns.is_sound(stripe, pointer.checksum)
  proved require before.sector_size != geometry.sector_size
    or site.is_held(stripe, position, before)
      == (not is_missing and site.columns.is_same_column(stripe, as_found, column))

  claim every at in 0..members.size {
    if at == position and not covers(old spare, at) {
      site.was_mended(stripe, at, members[at].disk.state(), before)
    } else {
      identical(members[at].disk.state(), (old members)[at].disk.state())
    }
  }

  claim is_outgoing_as_stale(members, old members, old spare)
  claim if covers(old spare, position) {
    site.was_copied(stripe, states(old members), spare, old spare)
  } else {
    identical(spare, old spare)
  }

  columns = columns_of(geometry, pointer.size)
  top = geometry.locate_column(pointer.start, column)
  edit member = members[top.disk]
  if not member.disk.is_online { return }
  at = columns.start(column)
  right = stripe[at..at + columns.size(column)]
  prove right == site.part(stripe, position)
  prove (right == as_found[at..at + right.size]) == columns.is_same_column(stripe, as_found, column)
  is_wrong = not is_missing and right != as_found[at..at + right.size]
  if is_wrong and not member.health.is_stale { member.health.checksum_errors += 1 }
  if edit spare is some(heir) and heir.position == top.disk {
    if heir.member.write(top.sector, right) { heir.member.health.repairs += 1 }
  } else if is_missing or is_wrong {
    if member.write(top.sector, right) { member.health.repairs += 1 }
  }
}

pub fn Array.touches(self, pointer: Pointer, position: Size) -> Bool {
  claim result == (position < @geometry.disks and @site(pointer).touches(position))

  for column in 0..@geometry.shape(pointer.size).width {
    invariant position >= @geometry.disks or @site(pointer).column(position) >= column

    if @geometry.locate_column(pointer.start, column).disk == position { return true }
  }

  false
}

pub fn Array.touches_stale_disk(self, pointer: Pointer) -> Bool {
  suspect = likeliest_liar(@geometry, @members, pointer)
  @members[@geometry.locate_column(pointer.start, suspect).disk].health.is_stale
}

fn has_stale_data(geometry: Geometry, members: [Member], pointer: Pointer) -> Bool {
  spec site = site_of(geometry, pointer.start, pointer.size)

  proved require members.size == geometry.disks

  claim result == any at, member in members { member.health.is_stale and site.has_data_on(at) }

  for column in 1..geometry.shape(pointer.size).width {
    invariant every at, member in members {
      not (member.health.is_stale and 1 <= site.column(at) < column)
    }

    if members[geometry.locate_column(pointer.start, column).disk].health.is_stale { return true }
  }

  false
}

// The column that's on a stale disk, or else on the one that has been wrong most often. Each wrong
// guess costs a checksum of the whole record.
fn likeliest_liar(geometry: Geometry, members: [Member], pointer: Pointer) -> Size {
  spec site = site_of(geometry, pointer.start, pointer.size)

  claim result < geometry.shape(pointer.size).width
  claim every at in 0..min(members.size, geometry.disks) {
    if is_only_stale(members, at) and site.touches(at) { result == site.column(at) }
  }

  var suspect = 0, most_errors = 0
  for column in 0..geometry.shape(pointer.size).width {
    invariant every at in 0..min(members.size, geometry.disks) {
      not (members[at].health.is_stale and site.column(at) < column)
    }

    health = members[geometry.locate_column(pointer.start, column).disk].health
    if health.is_stale { return column }
    if health.checksum_errors > most_errors {
      (suspect, most_errors) = (column, health.checksum_errors)
    }
  }

  suspect
}
