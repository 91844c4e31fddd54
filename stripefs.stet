// A file system on several simulated disks, which survives the loss of any one of them. Each piece
// of a file is written as a fresh stripe that's just wide enough for it, with its own parity.

pub module

part pool/changing
part pool/erasing
part pool/labels
part pool/opening
part pool/replacing
part pool/usable
part pool/walking
part core/terms/pool, core/proofs/pool

import ./core/array { Array, Depth, Member, Pointer, Spare, are_enough, states }
import ./core/catalog { Catalog }
import ./core/change { Change, Turnover }
import ./core/contents { have_written, read_range, stores, stores_in, would_store }
import ./core/disk as simulated
import ./core/entries
import ./core/errors
import ./core/file { File, UsedStripe, Piece, bytes_in, end_of, run_from }
import ./core/history
import ./core/journal { Journal }
import ./core/label { Label, Laggard }
import ./core/layout { DiskCount, Geometry }
import ./core/ledger { Ledger, is_usage_of }
import ./core/overlaps { Overlaps }
import ./core/room { Room }

pub type State = simulated.State

pub type Disk = simulated.Disk
pub type Error = errors.Error
pub type Health = array.Health
pub type Losses = errors.Losses
pub type RecordSize = layout.RecordSize
pub type SectorSize = layout.SectorSize
pub type SnapshotFile = errors.SnapshotFile
pub type Usage = layout.Usage

pub const default_record_size = 128 * 1024

// Each of these claims that its stripes go where none is in use.
claim never uses Array.write except [Pool.store, Pool.record, Pool.compact]
claim never uses Array.wipe except [Pool.wipe]

// The whole catalog is kept in memory, so a change never has to read anything.
pub type Pool {
  array: Array,
  label: Label,
  journal: Journal,
  catalog: Catalog,
  ledger: Ledger,
  overlaps: Overlaps = Overlaps.new(),
  is_interrupted: Bool = false,
}
  claim @array.geometry == @label.geometry and @ledger.geometry == @label.geometry
  claim @catalog.has_no_gap() and @journal.is_counted(@label.geometry)
  // Each address is free, or in one stripe that files or snapshots use, or in one block of the
  // journal.
  claim @ledger.balances(@journal.blocks)
  // The ledger holds every byte that a file has. It holds more only between `store` and `commit`.
  claim every which: Pointer? { @ledger.live_bytes(which) >= @catalog.bytes_in(which) }
  // It holds just the bytes that are kept for snapshots.
  claim every stripe: Pointer {
    @ledger.kept_bytes(stripe) == @catalog.history.bytes_in(stripe)
  }
  claim every method except [disk, store, commit] { @has_same_surplus(old self) }
  // It takes a snapshot to make the files' data less than the sum of their sizes.
  claim every pub method except [disk] {
    if (old self).is_plain() { @overlaps.is_idle() }
  }
  // A call that's refused as full writes no stripe of a file, and no entry in the journal.
  claim every pub method except [disk] {
    if fails :full { Pool.store never returned _ and Pool.record never called }
  }
  // No call reads a stripe or makes a change until it has taken offline any disk that doesn't fit.
  claim every pub method except [disk] {
    before Array.read(_, _, _, _) { Pool.unplug_misfits returned _ }
  }
  claim every pub method except [disk] {
    before Pool.store(_, _, _, _) { Pool.unplug_misfits returned _ }
  }
  claim every pub method except [disk] {
    before Pool.commit(_, _) { Pool.unplug_misfits returned _ }
  }

// Makes an empty pool, whatever the disks held. It uses as much of each as the smallest has. Files
// are cut into records of at most `record_size`, which is rounded down to whole sectors, but not to
// none. The pool takes the disks out of the list, unless this fails.
pub fn Pool.format(edit disks: List<Disk>, record_size: RecordSize = default_record_size) -> Pool
    fails Error uses Random {
  claim if succeeds { result.leaks_nothing() }
  claim if fails { are_same_sizes(disks, old disks) }

  // A disk that missed its label would still belong to the pool that it was in before.
  claim if succeeds { result.are_all_online() }

  count = DiskCount.of(disks.size) else fail :wrong_disk_count
  sector_size = disks[0].sector_size
  var sectors_per_disk = disks[0].sectors
  for at, disk in disks {
    if disk.sector_size != sector_size or disk.sectors < 2 { fail :unsuitable_disk(at) }
    if not disk.is_online { fail :offline(at) }
    sectors_per_disk = min(sectors_per_disk, disk.sectors)
  }

  geometry = Geometry { disks: count, sectors_per_disk, sector_size }
  first = Label {
    pool_id: Random.bytes(8).load_le64(0),
    generation: 0,
    geometry,
    record_size: max(record_size / sector_size, 1) * sector_size,
    head: none,
  }

  var pool = empty_pool(first, members_of(replace(edit disks, [])))
  {
    pool.get_ahead()
    require_all_online(pool.array.members)
  } catch e {
    disks = pool.close()
    fail e
  }

  pool
}

// Opens a pool from its disks, in their original order. Pass an unplugged or a blank disk in place
// of one that's lost. The pool takes them out of the list, unless this fails.
pub fn Pool.open(edit disks: List<Disk>) -> Pool fails Error {
  claim if succeeds { result.leaks_nothing() }
  claim if fails { are_same_sizes(disks, old disks) }

  var members = members_of(replace(edit disks, []))
  (newest, laggards) = read_labels(edit members) catch e {
    disks = array.disks_of(members)
    fail e
  }

  var pool = empty_pool(newest, members)
  {
    pool.load(laggards)
    pool.get_ahead()
  } catch e {
    disks = pool.close()
    fail e
  }

  pool
}

// Gives the disks back. Every change is already on them.
pub fn Pool.close(take self) -> List<Disk> { (take @array).into_disks() }

pub fn Pool.disk_count(self) -> Size { @array.members.size }

// The disk at a position, so that you can look at it, unplug it or damage it. To put in another,
// use `replace_disk`. One that's assigned here counts as offline if it has another sector size or
// too few sectors. If it fits, it counts as a disk that returns wrong bytes, until a scrub.
pub fn Pool.disk(self, at: Size) -> edit Disk {
  require at < @disk_count()

  @array.members[at].disk
}

// What has been seen of the disk at a position since the pool was opened.
pub fn Pool.health(self, at: Size) -> Health {
  require at < @disk_count()

  @array.members[at].health
}

// The names of the files that begin with a prefix, in order of their bytes.
pub fn Pool.names(self, prefix: Str = "") -> List<Text> { @catalog.names(prefix) }

// Returns none if there's no such file.
pub fn Pool.size_of(self, name: Str) -> Size? { @catalog.files.get(name)?.size() }

// Returns a file's contents, and repairs any damage that it meets.
pub fn Pool.read(edit self, name: Str) -> List<u8> fails Error {
  claim if fails :damaged(_) { @are_all_online() }

  // A file reads correctly with any one disk missing.
  claim every stored: List<u8> {
    if (old self).stores(name, stored) and (old self).has_enough_disks() {
      succeeds and result == stored
    }
  }

  var contents = List.filled(@catalog.find(name).size(), u8(0))
  _ = @read_at(name, 0, edit contents)
  contents
}

// Fills `into` from an offset in a file, or as much of it as the file reaches, and returns how many
// bytes that was.
pub fn Pool.read_at(edit self, name: Str, offset: Size, edit into: [u8]) -> Size fails Error {
  claim never uses simulated.Disk.write except [array.repair_column]
  claim if fails :damaged(_) { @are_all_online() }
  claim every stored: List<u8> {
    if (old self).stores(name, stored) and (old self).has_enough_disks() and offset <= stored.size {
      succeeds
        and result == min(into.size, stored.size - offset)
        and into[..result] == stored[offset..offset + result]
        and identical(states(@array.members), states(old @array.members))
    }
  }

  @unplug_misfits()
  read_part(edit @array, @catalog.find(name), offset, edit into) else fail :damaged([name])
}

// Returns how many bytes it read, or none if they're lost even though every disk is online.
fn read_part(edit disks: Array, found: File, offset: Size, edit into: [u8]) -> Size? fails Error {
  if offset > found.size() { fail :past_end }
  size = min(into.size, found.size() - offset)
  if read_range(edit disks, found, offset, edit into[..size]) { return size }

  // The file may only need a disk to be plugged back in.
  require_all_online(disks.members)
  none
}

// Creates a file, or replaces all of its contents.
pub fn Pool.write(edit self, name: Str, contents: [u8]) fails Error {
  claim simulated.Disk.read never called
  claim never uses simulated.Disk.write except [Array.write, Label.write_to]
  claim if succeeds { @lacks_one_disk_at_most() }
  claim if succeeds { @stores(name, contents) }
  claim @keeps_files(old self, if succeeds { [name] } else { [] })

  @change_contents(:put(name, []), contents)
}

// Writes over part of a file, which grows if the bytes run past its end. A record that's only
// partly covered keeps its whole stripe, as `Space.overwritten` shows.
pub fn Pool.write_at(edit self, name: Str, offset: Size, bytes: [u8]) fails Error {
  claim simulated.Disk.read never called
  claim never uses simulated.Disk.write except [Array.write, Label.write_to]
  claim if succeeds { @lacks_one_disk_at_most() }
  claim if succeeds { @has_overwritten(name, offset, bytes, old self) }
  claim @keeps_files(old self, if succeeds { [name] } else { [] })

  @change_contents(:patch(name, offset, []), bytes)
}

// Adds to the end of a file that exists.
pub fn Pool.append(edit self, name: Str, bytes: [u8]) fails Error {
  claim simulated.Disk.read never called
  claim never uses simulated.Disk.write except [Array.write, Label.write_to]
  claim if succeeds { @lacks_one_disk_at_most() }
  claim every was: List<u8> {
    if succeeds and (old self).stores(name, was) {
      @has_overwritten(name, was.size, bytes, old self)
    }
  }

  claim @keeps_files(old self, if succeeds { [name] } else { [] })

  @write_at(name, @catalog.find(name).size(), bytes)
}

// Keeps the first `size` bytes of a file, which has to have that many.
pub fn Pool.truncate(edit self, name: Str, size: Size) fails Error {
  claim simulated.Disk.read never called
  claim never uses simulated.Disk.write except [Array.write, Label.write_to]
  claim if succeeds { @lacks_one_disk_at_most() }
  claim every was: List<u8> {
    if succeeds and (old self).stores(name, was) { size <= was.size and @stores(name, was[..size]) }
  }

  claim @keeps_files(old self, if succeeds { [name] } else { [] })

  @change_catalog(:truncate(name, size))
}

// Replaces any file that has the new name.
pub fn Pool.rename(edit self, from: Str, to: Str) fails Error {
  claim simulated.Disk.read never called
  claim never uses simulated.Disk.write except [Array.write, Label.write_to]
  claim if succeeds { @lacks_one_disk_at_most() }
  claim every was: List<u8> {
    if succeeds and (old self).stores(from, was) { @stores(to, was) }
  }

  claim if succeeds { from == to or not @catalog.files.has(from) }
  claim @keeps_files(old self, if succeeds { [from, to] } else { [] })

  @change_catalog(:rename(from, to))
}

// This works however full the pool is, even if a snapshot keeps the file's stripes.
pub fn Pool.remove(edit self, name: Str) fails Error {
  claim simulated.Disk.read never called
  claim never uses simulated.Disk.write except [Array.write, Label.write_to]
  claim if succeeds { @lacks_one_disk_at_most() }
  claim if succeeds { not @catalog.files.has(name) }
  claim @keeps_files(old self, if succeeds { [name] } else { [] })

  @change_catalog(:remove(name))
}

// Removes a file, and overwrites each of its stripes with zeros. Every disk has to be online, and
// no snapshot or other file may use any of those stripes. This works however full the pool is.
pub fn Pool.erase(edit self, name: Str) fails Error {
  claim simulated.Disk.read never called
  claim never uses simulated.Disk.write except [Array.write, Array.wipe, Label.write_to]
  claim never fails :full
  claim if succeeds { @lacks_one_disk_at_most() }

  // The file is gone, and its stripes are zeros on every disk but one that's named.
  claim if succeeds or fails :not_wiped(_) { not @catalog.files.has(name) }
  claim every at in 0..@disk_count() {
    if succeeds or (fails :not_wiped(missed) and at != missed) { @has_wiped(at, name, old self) }
  }

  // No other file or snapshot is harmed, and nor is this one if it stays.
  claim @keeps_files(old self, if @catalog.files.has(name) { [] } else { [name] })

  // It's refused if a disk is offline. Neither that nor a shared stripe changes anything.
  claim if not (old self).are_all_online() { fails :not_found(_) or fails :offline(_) }
  claim if not (old self).are_all_online() or fails :shared_with(_) {
    identical(@catalog, old @catalog) and every at, member in @array.members {
      member.disk.image() == (old @array.members)[at].disk.image()
    }
  }

  stripes = @catalog.find(name).stripes()
  @unplug_misfits()
  require_all_online(@array.members)
  prove (old self).are_all_online()
  @require_usable()
  if stripes.any(stripe => @is_shared(name, stripe)) { fail :shared_with(@sharers(name, stripes)) }

  // The zeros come last, so that a power failure can't leave a file that's half wiped.
  @wipe(@remove_unshared(name, stripes))
}

// Keeps a view of all the files as they are now, under a name that no other snapshot has.
pub fn Pool.take_snapshot(edit self, snapshot: Str) fails Error {
  claim simulated.Disk.read never called
  claim never uses simulated.Disk.write except [Array.write, Label.write_to]
  claim if succeeds { @lacks_one_disk_at_most() }
  claim @keeps_live_files(old self, [])
    and @keeps_snapshots(old self, if succeeds { [snapshot] } else { [] })

  // It's a new snapshot, and has just the files that were live.
  claim if succeeds {
    (old @catalog).history.place_of(snapshot) is none and every name: Text {
      @catalog.shown(snapshot, name) == (old @catalog).files.get(name) and every stored: List<u8> {
        if (old self).stores(name, stored) { @stores_in(snapshot, name, stored) }
      }
    }
  }

  @change_catalog(:take_snapshot(snapshot))
}

// Makes a live file what it is in a snapshot. It doesn't check the bytes.
pub fn Pool.restore(edit self, snapshot: Str, name: Str) fails Error {
  claim simulated.Disk.read never called
  claim never uses simulated.Disk.write except [Array.write, Label.write_to]
  claim if succeeds { @lacks_one_disk_at_most() }
  claim if succeeds {
    @has_restored(name, snapshot, old self) and @catalog.files.has(name)
  }

  claim @keeps_files(old self, if succeeds { [name] } else { [] })

  @change_catalog(@catalog.restoring_file(snapshot, name))
}

// Makes the live files under a prefix exactly a snapshot's, as one change, and so removes those
// that it lacks. The empty prefix rolls back the whole pool. Every snapshot stays.
pub fn Pool.restore_prefix(edit self, snapshot: Str, prefix: Str) fails Error {
  claim simulated.Disk.read never called
  claim never uses simulated.Disk.write except [Array.write, Label.write_to]
  claim if succeeds { @lacks_one_disk_at_most() }
  claim every name: Text {
    if succeeds and name.starts_with(prefix) {
      @has_restored(name, snapshot, old self)
    } else {
      @has_left(name, old self)
    }
  }

  claim @keeps_snapshots(old self, [])

  @change_catalog(@catalog.restoring_prefix(snapshot, prefix))
}

// Frees the stripes that nothing else uses. This works however full the pool is.
pub fn Pool.delete_snapshot(edit self, snapshot: Str) fails Error {
  claim simulated.Disk.read never called
  claim never uses simulated.Disk.write except [Array.write, Label.write_to]
  claim if succeeds { @lacks_one_disk_at_most() }
  claim @keeps_live_files(old self, [])
    and @keeps_snapshots(old self, if succeeds { [snapshot] } else { [] })

  @change_catalog(:delete_snapshot(snapshot))
}

// The bytes of `Space.snapshots` that deleting just this snapshot would free, with their parity and
// padding.
pub fn Pool.freed_by_deleting(self, snapshot: Str) -> Int fails Error {
  pieces = @catalog.history.pieces_new_in(@catalog.history.position(snapshot))
  file.merged(file.stripes_of(pieces))
    .filter(stripe => not @ledger.has_other_users(stripe))
    .sum(stripe => @label.geometry.usage(stripe.pointer.size).total())
}

// The names of the snapshots, oldest first.
pub fn Pool.snapshots(self) -> List<Text> { @catalog.history.snapshots.map(each => each.name) }

// Like `names`, in a snapshot.
pub fn Pool.names_in(self, snapshot: Str, prefix: Str = "") -> List<Text> fails Error {
  @catalog.names_in(snapshot, prefix)
}

// Like `size_of`, in a snapshot.
pub fn Pool.size_in(self, snapshot: Str, name: Str) -> Size? fails Error {
  @catalog.file_in(snapshot, name)?.size()
}

// Like `read`, in a snapshot.
pub fn Pool.read_in(edit self, snapshot: Str, name: Str) -> List<u8> fails Error {
  claim if fails :damaged_in_snapshots(_) { @are_all_online() }
  claim every stored: List<u8> {
    if (old self).stores_in(snapshot, name, stored) and (old self).has_enough_disks() {
      succeeds and result == stored
    }
  }

  var contents = List.filled(@catalog.find_in(snapshot, name).size(), u8(0))
  _ = @read_at_in(snapshot, name, 0, edit contents)
  contents
}

// Like `read_at`, in a snapshot.
pub fn Pool.read_at_in(edit self, snapshot: Str, name: Str, offset: Size, edit into: [u8]) -> Size
    fails Error {
  claim never uses simulated.Disk.write except [array.repair_column]
  claim if fails :damaged_in_snapshots(_) { @are_all_online() }
  claim every stored: List<u8> {
    if (old self).stores_in(snapshot, name, stored)
        and (old self).has_enough_disks()
        and offset <= stored.size {
      succeeds
        and result == min(into.size, stored.size - offset)
        and into[..result] == stored[offset..offset + result]
        and identical(states(@array.members), states(old @array.members))
    }
  }

  @unplug_misfits()
  read_part(edit @array, @catalog.find_in(snapshot, name), offset, edit into)
    else fail :damaged_in_snapshots(Losses { in_snapshots: [SnapshotFile { snapshot, name }] })
}

// Where the disks' bytes are. The fields from `files` to `free` add up to `total`.
pub data Space {
  total: Int,
  // The live files' stripes. Their data is the sum of the files' sizes, except that a byte which
  // restored files share counts once.
  files: Usage,
  // Bytes that were written over or cut off, in stripes that live files still use part of. Writing
  // the file again frees them, unless a snapshot has them.
  overwritten: Int,
  // The stripes that only snapshots use, each counted once and whole.
  snapshots: Usage = Usage {},
  // The stripes that hold names and pointers.
  catalog: Usage,
  labels: Int,
  // The last sector, if an odd number would be left for stripes.
  unusable: Int,
  free: Int,
  // What's left of `free` and `catalog` after holding back room for the catalog to be rewritten. A
  // write takes its data, parity and padding from this, and up to 230 bytes or so for each of its
  // records, plus a few sectors for its name. The first change to a file after a snapshot can take
  // as much again for each record that the file had.
  available: Int,
}

pub fn Pool.space(self) -> Space {
  // Every byte of the disks is reported once.
  claim result.total
    == @label.geometry.disks * @label.geometry.sectors_per_disk * @label.geometry.sector_size
  claim result.total
    == sum_of(result.files)
      + result.overwritten
      + sum_of(result.snapshots)
      + sum_of(result.catalog)
      + result.labels
      + result.unusable
      + result.free

  claim result.labels == @label.geometry.disks * @label.geometry.sector_size
  claim result.unusable == 0 or result.unusable == @label.geometry.sector_size

  // The files and the snapshots have the held stripes between them, and the data is what the files
  // hold, less what they share.
  claim is_usage_of(result.catalog, @label.geometry, @journal.blocks)
  claim is_usage_of(result.snapshots, @label.geometry, @ledger.snapshot_stripes)
  claim is_usage_of(@ledger.held, @label.geometry, @ledger.stripes)
    and result.files.data + result.overwritten + result.snapshots.data == @ledger.held.data
    and result.files.parity + result.snapshots.parity == @ledger.held.parity
    and result.files.padding + result.snapshots.padding == @ledger.held.padding
  claim if @leaks_nothing() {
    result.files.data + @overlaps.excess
        == @catalog.files.entries().sum(entry => entry.value.pieces.sum(piece => piece.size))
      and every pointer: Pointer {
        is_live = @catalog.points_to(pointer)
        is_kept = @catalog.history.points_to(pointer)
        @ledger.stripes.count_of(pointer) == Int(is_live or is_kept)
          and @ledger.snapshot_stripes.count_of(pointer) == Int(is_kept and not is_live)
      }
  }

  proof {
    ledger.usage_fills_its_sectors(@journal.usage, @label.geometry, @journal.blocks)
    ledger.the_stripes_add_up(@ledger)
    prove every pointer: Pointer {
      @ledger.stripes.count_of(pointer) == Int(@ledger.holds(pointer))
        and @ledger.snapshot_stripes.count_of(pointer)
          == Int(@ledger.holds(pointer) and @ledger.live_bytes(pointer) == 0)
        and @catalog.points_to(pointer) == (@catalog.bytes_in(pointer) > 0)
        and @catalog.history.points_to(pointer) == (@catalog.history.bytes_in(pointer) > 0)
    } by {
      ledger.a_held_stripe_is_counted_once(@ledger, pointer)
      catalog.a_stripe_in_use_has_bytes(@catalog, pointer)
      history.a_kept_stripe_has_bytes(@catalog.history, pointer)
    }
  }

  geometry = @label.geometry
  sector = geometry.sector_size
  free = @ledger.free_sectors()
  live = @ledger.held.minus(@ledger.snapshots)
  data = @ledger.live_size - @overlaps.excess
  Space {
    total: geometry.disks * geometry.sectors_per_disk * sector,
    files: Usage { ..live, data },
    overwritten: live.data - data,
    snapshots: @ledger.snapshots,
    catalog: @journal.usage,
    labels: geometry.disks * sector,
    unusable: (geometry.disks * (geometry.sectors_per_disk - 1) - geometry.capacity()) * sector,
    free: free * sector,
    available: Room.of(@ledger, @journal).available(@catalog.checkpoint_size()) * sector,
  }
}

// Puts a new disk at a position, whatever it held, and rebuilds it. If files turn out to be lost,
// it goes in stale. Replacing a disk that's online never costs a file: it's read until the new one
// is filled, and it stays if the new one fails or the pool can't do without it. A disk that's
// offline gives way even to one that fails partway, and even if the call then fails for another
// that's offline. It can be replaced in an interrupted pool, which takes changes again once that
// leaves every disk online.
pub fn Pool.replace_disk(edit self, at: Size, take disk: Disk) -> ignorable Walk fails Error {
  require at < @disk_count()

  // A disk that works is left as it is, unless it's handed over.
  claim if (old self).is_working(at) {
    Pool.rebuild never called
      and (@has_disk(at, (old @array.members)[at].disk) or Pool.hand_over called)
  }

  claim if (old self).is_working(at) and succeeds { Pool.hand_over returned _ }
  claim if fails :damaged(_) or fails :damaged_in_snapshots(_) { @are_all_online() }

  @unplug_misfits()
  if @is_interrupted and @array.members[at].disk.is_online { fail :interrupted }
  if not label.suits(disk, @label.geometry) { fail :unsuitable_disk(at) }

  // A disk that works may hold the only copy of what another has lost.
  if @array.members[at].disk.is_online and is_needed(@array.members, at) { fail :still_needed(at) }

  var member = Member { disk, health: Health { is_stale: true } }
  if not label.clear(edit member) { fail :offline(at) }
  if @array.members[at].disk.is_online { return @hand_over(at, member) }
  @array.members[at] = member
  if @is_interrupted { @resume() } else { @rebuild() }
}

// Brings stale disks up to date, by walking the live files and the snapshots' and visiting the
// stripes that have a part on one. Every disk has to be online. If files are lost, it rebuilds the
// rest and fails with their names, and the disks stay stale until you remove or rewrite those, or
// delete the snapshots that have them, and call it again.
pub fn Pool.rebuild(edit self) -> ignorable Walk fails Error {
  claim if fails :damaged(_) or fails :damaged_in_snapshots(_) { @are_all_online() }

  @unplug_misfits()
  require_all_online(@array.members)
  walk = @walk(:stale_stripes)
  require_all_online(@array.members)
  walk
}

// Checks the data and parity of every stripe that's in use, and repairs what it can. If files are
// lost, it fails with their names once it has done the rest, or with `offline` if a disk that's
// away might save them.
pub fn Pool.scrub(edit self) -> ignorable Walk fails Error {
  claim if fails :damaged(_) or fails :damaged_in_snapshots(_) { @are_all_online() }
  claim if succeeds {
    any Pool.survey(_, scope) returned findings {
      scope is :all_stripes and findings.lost.is_empty()
    }
  }

  @unplug_misfits()
  @walk(:all_stripes)
}

// What a rebuild or a scrub did. A repair rewrites one disk's part of one stripe.
pub data Walk { stripes: Int, repairs: Int }
