// Runs a pool beside a plain model, while one disk at a time goes wrong.
import random
import stripefs { Disk, Losses, Pool, SnapshotFile, Usage }
import ./helpers/checks { accounts_for_every_byte, contents_in, contents_of }
import ./helpers/checks { expect_snapshot_survives_any_loss, expect_survives_any_loss }
import ./helpers/checks { sectors_read }
import ./helpers/pools { new_pool, noise, opened }

const record_size = 2048

type Name = text | photo | map
type Length = Int where 0 <= it <= 5000
type Disks = Int where 3 <= it <= 6

type Edit =
  | write(Name, Length)
  | write_at(Name, Length, Length)
  | truncate(Name, Length)
  | rename(Name, Name)
  | remove(Name)
  | snapshot(Day, Action)

type Day = mon | tue | wed
type Action = keep | restore(Name) | restore_prefix(Name, Letters) | delete
type Letters = Int where 0 <= it <= 1

type Fault = unplug | plug_in | corrupt(Length) | make_unreadable(Length) | unplug_after(Length)
type Cure = replace | scrub
type Step = change(Edit) | erase(Name) | harm(Fault) | cure(Cure) | swap(Length) | reopen
type Steps = List<Step> where it.size <= 24

// Each byte remembers the record that it was written in.
data Record { write: Int, number: Int, size: Int }
data Byte { value: u8, record: Record }
type Files = Map<Text, List<Byte>>

// A snapshot is a copy of all the files.
data Snapshot { name: Text, files: Files }
type Model { files: Files = Map(), snapshots: List<Snapshot> = [] }

fn written(size: Length, write: Int) -> List<Byte> {
  values = noise(size, write)
  List.filled_by(size, at => {
    number = at / record_size
    Byte {
      value: values[at],
      record: Record { write, number, size: min(record_size, size - number * record_size) },
    }
  })
}

fn values_of(files: Files) -> Map<Text, List<u8>> {
  var contents = Map<Text, List<u8>>()
  for name, bytes in files { contents[name] = bytes.map(byte => byte.value) }
  contents
}

fn records_of(files: Files) -> Set<Record> {
  var records = Set<Record>()
  for _, bytes in files {
    for run in bytes.chunks_by(byte => byte.record) { _ = records.add(run[0].record) }
  }

  records
}

// What these records take, if none had to be cut to fit a hole.
fn usage_of(records: Set<Record>, disks: Disks) -> Usage {
  var usage = Usage {}
  for record in records {
    var data = 0, parity = 0
    while data * 512 < record.size {
      if data % (disks - 1) == 0 { parity += 1 }
      data += 1
    }

    usage.data += record.size
    usage.parity += parity * 512
    usage.padding += data * 512 - record.size + (data + parity) % 2 * 512
  }

  usage
}

// The files' usage and what's overwritten. A byte never moves within a file, so files that share
// one have it at the same offset.
fn Model.usage(self, disks: Disks) -> (Usage, Int) {
  files = @files.values()
  var data = 0
  for number, bytes in files {
    for at, byte in bytes {
      if not files[..number].any(other => other.get(at) == byte) { data += 1 }
    }
  }

  whole = usage_of(records_of(@files), disks)
  (Usage { ..whole, data }, whole.data - data)
}

// The records that only snapshots use, if one were deleted.
fn Model.kept_records(self, without: Str = "") -> Set<Record> {
  var records = Set<Record>()
  for snapshot in @snapshots {
    if snapshot.name != without { records.add_all(records_of(snapshot.files)) }
  }

  records.difference(records_of(@files))
}

fn expect_same_space(pool: Pool, model: Model, disks: Disks) {
  expect (pool.space().files, pool.space().overwritten) == model.usage(disks)
  kept = usage_of(model.kept_records(), disks)
  expect pool.space().snapshots == kept
  for snapshot in model.snapshots {
    left = usage_of(model.kept_records(without: snapshot.name), disks)
    expect pool.freed_by_deleting(snapshot.name) == kept.total() - left.total()
  }
}

fn act_on_both(edit pool: Pool, edit model: Model, day: Str, action: Action) {
  at = model.snapshots.find_where(snapshot => snapshot.name == day) else {
    pool.take_snapshot(day)
    return model.snapshots.push(Snapshot { name: day, files: model.files })
  }

  kept = model.snapshots[at].files
  match action {
    :keep => expect pool.take_snapshot(day) fails :snapshot_exists(day)
    :restore(name) => if kept.get(name.name) is some(bytes) {
      pool.restore(day, name.name)
      model.files[name.name] = bytes
    } else {
      expect pool.restore(day, name.name) fails :not_found(_)
    }
    :restore_prefix(like, letters) => {
      prefix = like.name[..letters]
      pool.restore_prefix(day, prefix)
      model.files.retain((name, _) => not name.starts_with(prefix))
      for name, bytes in kept {
        if name.starts_with(prefix) { model.files[name] = bytes }
      }
    }
    :delete => {
      pool.delete_snapshot(day)
      _ = model.snapshots.remove(at)
    }
  }
}

// The pool goes first, so the model is left alone if the pool is full.
fn change_both(edit pool: Pool, edit model: Model, change: Edit, write: Int) {
  match change {
    :write(name, size) => {
      pool.write(name.name, noise(size, write))
      model.files[name.name] = written(size, write)
    }
    :write_at(name, pick, size) => if edit model.files.get(name.name) is some(bytes) {
      offset = pick % (bytes.size + 1)
      pool.write_at(name.name, offset, noise(size, write))
      bytes.replace_range(offset, min(offset + size, bytes.size), written(size, write))
    }
    :truncate(name, pick) => if edit model.files.get(name.name) is some(bytes) {
      size = pick % (bytes.size + 1)
      pool.truncate(name.name, size)
      bytes.truncate(size)
    }
    :rename(from, to) => if model.files.has(from.name) {
      pool.rename(from.name, to.name)
      if model.files.swap_remove(from.name) is some(bytes) { model.files[to.name] = bytes }
    }
    :remove(name) => if model.files.swap_remove(name.name) is not none { pool.remove(name.name) }
    :snapshot(day, action) => act_on_both(edit pool, edit model, day.name, action)
  }
}

// The names of the files that have a byte of any of these records.
fn users_of(files: Files, records: Set<Record>) -> List<Text> {
  files.keys().filter(name => files[name].any(byte => records.has(byte.record))).sorted()
}

fn Model.sharers(self, name: Str) -> Losses {
  records = Set.of(@files[name].map(byte => byte.record))
  Losses {
    files: users_of(@files, records).filter(other => other != name),
    in_snapshots: @snapshots.flat_map(each => {
      users_of(each.files, records).map(other => SnapshotFile { snapshot: each.name, name: other })
    }),
  }
}

// In a pool that isn't roomy, a record may have been cut into several stripes. Files that share the
// record then needn't share any of those.
fn erase_in_both(edit pool: Pool, edit model: Model, name: Str, faulty: Size, is_roomy: Bool) {
  bytes = copy (model.files.get(name) else {
    expect pool.erase(name) fails :not_found(name)
    return
  })

  if not pool.disk(faulty).is_online {
    expect pool.erase(name) fails :offline(faulty)
    return
  }

  sharers = model.sharers(name)
  var unwiped: Size? = none
  pool.erase(name) catch e {
    if e is :shared_with(named) {
      expect not named.is_empty() and (named == sharers or not is_roomy)
      expect named.files.all(other => sharers.files.has(other))
      expect named.in_snapshots.all(other => sharers.in_snapshots.has(other))
      return
    }

    expect e == :not_wiped(faulty) and not pool.disk(faulty).is_online
    unwiped = faulty
  }

  expect sharers.is_empty() or not is_roomy
  for run in bytes.chunks_by(byte => byte.record) {
    if run.size < 16 { continue }
    sample = run[..16].map(byte => byte.value)
    for at in 0..pool.disk_count() {
      expect unwiped == at or not pool.disk(at).image().contains(sample)
    }
  }

  _ = model.files.swap_remove(name)
}

fn harm(edit disk: Disk, fault: Fault) {
  match fault {
    :unplug => disk.unplug()
    :plug_in => disk.plug_in()
    :corrupt(pick) => for sector in pick % 3..disk.sectors by 2 {
      disk.corrupt(sector * 512 + pick % 512)
    }
    :make_unreadable(pick) => disk.make_unreadable(pick % min(8, disk.sectors))
    :unplug_after(pick) => disk.unplug_after(pick % 8)
  }
}

fn cure(edit pool: Pool, faulty: Size, how: Cure) {
  match how {
    :replace => pool.replace_disk(faulty, Disk.new(pool.disk(faulty).sectors))
    :scrub => {
      pool.disk(faulty).plug_in()
      pool.scrub()
    }
  }
}

// Replaces a disk that has nothing wrong with it. The faulty one may be away, or fail meanwhile.
fn swap_another(edit pool: Pool, faulty: Size, pick: Length) {
  at = (faulty + 1 + pick % (pool.disk_count() - 1)) % pool.disk_count()
  is_away = not pool.disk(faulty).is_online or pool.health(faulty).is_stale
  _ = pool.replace_disk(at, Disk.new(pool.disk(at).sectors)) catch e {
    expect e == if is_away { :still_needed(at) } else { :offline(faulty) }
  }
}

fn run(disks: Disks, is_roomy: Bool, steps: [Step]) {
  var pool = new_pool(disks, if is_roomy { 200 } else { 45 / disks }, record_size)
  var model = Model {}, faulty = 0
  empty = pool.space()
  for number, step in steps {
    match step {
      :change(change) => {
        read_before = sectors_read(pool)
        change_both(edit pool, edit model, change, number) catch :full {
          expect not is_roomy and change is not :remove(_)
          if change is :snapshot(day, :delete) { expect not pool.snapshots().has(day.name) }
        }

        expect sectors_read(pool) == read_before
      }
      :erase(name) => {
        read_before = sectors_read(pool)
        erase_in_both(edit pool, edit model, name.name, faulty, is_roomy)
        expect sectors_read(pool) == read_before
      }
      :harm(fault) => harm(edit pool.disk(faulty), fault)
      :cure(how) => {
        cure(edit pool, faulty, how)
        faulty = (faulty + 1) % disks
      }
      :swap(pick) => swap_another(edit pool, faulty, pick)
      :reopen => {
        space = pool.space()
        pool = opened(pool.close())
        expect pool.space() == space
      }
    }

    // Reading repairs, so it's done on a copy to leave the damage for later steps.
    var reader = copy pool
    expect contents_of(edit reader) == values_of(model.files) and accounts_for_every_byte(pool)
    expect pool.snapshots() == model.snapshots.map(snapshot => snapshot.name)
    for snapshot in model.snapshots {
      expect contents_in(edit reader, snapshot.name) == values_of(snapshot.files)
    }

    if is_roomy { expect_same_space(pool, model, disks) }
  }

  cure(edit pool, faulty, :scrub)
  expect_survives_any_loss(pool, values_of(model.files))
  for snapshot in model.snapshots {
    expect_snapshot_survives_any_loss(pool, snapshot.name, values_of(snapshot.files))
  }

  // Whatever has happened, everything can be given back.
  for name in pool.names() { pool.remove(name) }
  for snapshot in pool.snapshots() { pool.delete_snapshot(snapshot) }
  expect pool.space().available == empty.available
}

test "a pool agrees with a plain model" (disks: Disks, is_roomy: Bool, steps: Steps) {
  set_time_limit(120s)
  run(disks, is_roomy, steps)
}

fn any_step(edit rng: random.Rng) -> Step {
  name = Name.all[rng.below(3)]
  pick = rng.below(5000)
  match rng.below(14) {
    0..=1 => :change(:write(name, pick))
    2..=5 => :change(:write_at(name, pick, rng.below(1200)))
    6 => :change(:truncate(name, pick))
    7 => :change(if pick % 2 == 0 { :remove(name) } else { :rename(name, :map) })
    8 => :harm(if pick % 2 == 0 { :corrupt(pick) } else { :make_unreadable(pick) })
    9 => :harm(if pick % 2 == 0 { :plug_in } else { :unplug_after(pick / 2) })
    10 => :cure(if pick % 2 == 0 { :replace } else { :scrub })
    11 => :swap(pick)
    12 => :erase(name)
    else => :reopen
  }
}

// Generated lists are short, and seldom fill a pool or scatter its free space.
test "so does a long run on a pool that's nearly full" {
  set_time_limit(120s)
  disks = each(3..=6)
  var rng = random.new(disks), steps = List<Step>()
  for _ in 0..200 { steps.push(any_step(edit rng)) }
  run(disks, false, steps)
}

// Renames are common here, since it takes one and a restore to make live files share a stripe.
test "so does a long run with snapshots" (disks: Disks, is_roomy: Bool, seed: Int) {
  set_time_limit(120s)
  var rng = random.new(seed), steps = List<Step>()
  for _ in 0..80 {
    name = Name.all[rng.below(3)]
    day = Day.all[rng.below(3)]
    steps.push(match rng.below(12) {
      0..=1 => :change(:rename(name, Name.all[rng.below(3)]))
      2..=3 => :change(:snapshot(day, :restore(name)))
      4 => :change(:snapshot(day, :restore_prefix(name, rng.below(2))))
      5 => :change(:snapshot(day, :delete))
      else => any_step(edit rng)
    })
  }

  run(disks, is_roomy, steps)
}
