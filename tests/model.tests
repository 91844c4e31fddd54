// Runs a pool beside a plain model, while one disk at a time goes wrong.
import random
import stripefs { Disk, Pool, Usage }
import ./helpers { accounts_for_every_byte, contents_of, expect_survives_any_loss, new_pool, noise }
import ./helpers { opened, sectors_read }

const record_size = 2048

type Name = text | photo | map
type Length = Int where 0 <= it <= 5000
type Disks = Int where 3 <= it <= 6

type Edit =
  | write(Name, Length)
  | write_at(Name, Length, Length)
  | truncate(Name, Length)
  | rename(Name, Name)
  | remove(Name)

type Fault = unplug | plug_in | corrupt(Length) | make_unreadable(Length) | unplug_after(Length)
type Cure = replace | scrub
type Step = change(Edit) | harm(Fault) | cure(Cure) | swap(Length) | reopen
type Steps = List<Step> where it.size <= 24

// Each byte remembers the record that it was written in.
data Record { write: Int, number: Int, size: Int }
data Byte { value: u8, record: Record }
type Model { files: Map<Text, List<Byte>> = Map() }

fn written(size: Length, write: Int) -> List<Byte> {
  values = noise(size, write)
  List.filled_by(size, at => {
    number = at / record_size
    Byte {
      value: values[at],
      record: Record { write, number, size: min(record_size, size - number * record_size) },
    }
  })
}

fn Model.contents(self) -> Map<Text, List<u8>> {
  var contents = Map<Text, List<u8>>()
  for name, bytes in @files { contents[name] = bytes.map(byte => byte.value) }
  contents
}

// The files' usage and what's overwritten, if no record had to be cut to fit a hole.
fn Model.usage(self, disks: Disks) -> (Usage, Int) {
  var records = Set<Record>(), usage = Usage {}, stored = 0
  for _, bytes in @files {
    usage.data += bytes.size
    for run in bytes.chunks_by(byte => byte.record) { _ = records.add(run[0].record) }
  }

  for record in records {
    var data = 0, parity = 0
    while data * 512 < record.size {
      if data % (disks - 1) == 0 { parity += 1 }
      data += 1
    }

    stored += record.size
    usage.parity += parity * 512
    usage.padding += data * 512 - record.size + (data + parity) % 2 * 512
  }

  (usage, stored - usage.data)
}

// The pool goes first, so the model is left alone if the pool is full.
fn change_both(edit pool: Pool, edit model: Model, change: Edit, write: Int) {
  match change {
    :write(name, size) => {
      pool.write(name.name, noise(size, write))
      model.files[name.name] = written(size, write)
    }
    :write_at(name, pick, size) => if edit model.files.get(name.name) is some(bytes) {
      offset = pick % (bytes.size + 1)
      pool.write_at(name.name, offset, noise(size, write))
      bytes.replace_range(offset, min(offset + size, bytes.size), written(size, write))
    }
    :truncate(name, pick) => if edit model.files.get(name.name) is some(bytes) {
      size = pick % (bytes.size + 1)
      pool.truncate(name.name, size)
      bytes.truncate(size)
    }
    :rename(from, to) => if model.files.has(from.name) {
      pool.rename(from.name, to.name)
      if model.files.swap_remove(from.name) is some(bytes) { model.files[to.name] = bytes }
    }
    :remove(name) => if model.files.swap_remove(name.name) is not none { pool.remove(name.name) }
  }
}

fn harm(edit disk: Disk, fault: Fault) {
  match fault {
    :unplug => disk.unplug()
    :plug_in => disk.plug_in()
    :corrupt(pick) => for sector in pick % 3..disk.sectors by 2 {
      disk.corrupt(sector * 512 + pick % 512)
    }
    :make_unreadable(pick) => disk.make_unreadable(pick % min(8, disk.sectors))
    :unplug_after(pick) => disk.unplug_after(pick % 8)
  }
}

fn cure(edit pool: Pool, faulty: Size, how: Cure) {
  match how {
    :replace => pool.replace_disk(faulty, Disk.new(pool.disk(faulty).sectors))
    :scrub => {
      pool.disk(faulty).plug_in()
      pool.scrub()
    }
  }
}

// Replaces a disk that has nothing wrong with it. The faulty one may be away, or fail meanwhile.
fn swap_another(edit pool: Pool, faulty: Size, pick: Length) {
  at = (faulty + 1 + pick % (pool.disk_count() - 1)) % pool.disk_count()
  is_away = not pool.disk(faulty).is_online or pool.health(faulty).is_stale
  _ = pool.replace_disk(at, Disk.new(pool.disk(at).sectors)) catch e {
    expect e == if is_away { :still_needed(at) } else { :offline(faulty) }
  }
}

fn run(disks: Disks, is_roomy: Bool, steps: [Step]) {
  var pool = new_pool(disks, if is_roomy { 100 } else { 45 / disks }, record_size)
  var model = Model {}, faulty = 0
  for number, step in steps {
    match step {
      :change(change) => {
        read_before = sectors_read(pool)
        change_both(edit pool, edit model, change, number) catch :full {
          expect not is_roomy and change is not :remove(_)
        }

        expect sectors_read(pool) == read_before
      }
      :harm(fault) => harm(edit pool.disk(faulty), fault)
      :cure(how) => {
        cure(edit pool, faulty, how)
        faulty = (faulty + 1) % disks
      }
      :swap(pick) => swap_another(edit pool, faulty, pick)
      :reopen => {
        space = pool.space()
        pool = opened(pool.close())
        expect pool.space() == space
      }
    }

    // Reading repairs, so it's done on a copy to leave the damage for later steps.
    var reader = copy pool
    expect contents_of(edit reader) == model.contents() and accounts_for_every_byte(pool)
    if is_roomy {
      expect (pool.space().files, pool.space().overwritten) == model.usage(disks)
    }
  }

  cure(edit pool, faulty, :scrub)
  expect_survives_any_loss(pool, model.contents())
}

test "a pool agrees with a plain model" (disks: Disks, is_roomy: Bool, steps: Steps) {
  set_time_limit(120s)
  run(disks, is_roomy, steps)
}

// Generated lists are short, and seldom fill a pool or scatter its free space.
test "so does a long run on a pool that's nearly full" {
  set_time_limit(120s)
  disks = each(3..=6)
  var rng = random.new(disks), steps = List<Step>()
  for _ in 0..200 {
    name = Name.all[rng.below(3)]
    pick = rng.below(5000)
    steps.push(match rng.below(13) {
      0..=1 => :change(:write(name, pick))
      2..=5 => :change(:write_at(name, pick, rng.below(1200)))
      6 => :change(:truncate(name, pick))
      7 => :change(if pick % 2 == 0 { :remove(name) } else { :rename(name, :map) })
      8 => :harm(if pick % 2 == 0 { :corrupt(pick) } else { :make_unreadable(pick) })
      9 => :harm(if pick % 2 == 0 { :plug_in } else { :unplug_after(pick / 2) })
      10 => :cure(if pick % 2 == 0 { :replace } else { :scrub })
      11 => :swap(pick)
      else => :reopen
    })
  }

  run(disks, false, steps)
}
