# stripefs
A file system on several simulated disks, as a Stet package. Each piece of a file is written as a
fresh stripe that's just wide enough for it, with an XOR parity sector for each row. A hotel's
description takes two sectors, and a photograph spreads over every disk. Any one disk can go missing
or return wrong bytes, and a lost disk is rebuilt by walking the live files.

Add it to a program with `stet add PATH/TO/THIS/FOLDER local/stripefs`, and write
`may use Random`, indented, below its entry in package.stet. A new pool gets a random id, so that
another pool's disk is never taken for one of its own.

```stet
import local/stripefs { Disk, Pool }

fn main() {
  var pool = Pool.format(List.filled(5, Disk.new(2048)))  // Five disks of 2,048 sectors.
  pool.write("alpenhof/text", "Quiet rooms by the lake.")

  pool.disk(1).unplug()
  Console.print(pool.read("alpenhof/text").utf8_lossy())  // Quiet rooms by the lake.
  pool.replace_disk(1, Disk.new(2048))

  pool = Pool.open(pool.close())  // Everything is on the disks.
  files = pool.space().files
  Console.print("{files.data} {files.parity} {files.padding}")  // 24 512 488
}
```

demo/main.stet is a longer tour, which `stet run demo/main.stet` builds and runs.

## Calls
| On a `Pool` | What it does |
|-|-|
| `format(disks, record_size)` | Makes an empty pool on 3 to 255 disks. Files are cut into records of up to 128 KiB by default. |
| `close()`, `open(disks)` | Gives the disks back, or opens them again in the same order. An unplugged or a blank disk can stand for a lost one. |
| `write(name, bytes)` | Creates or replaces a file. |
| `write_at(name, offset, bytes)`, `append(name, bytes)`, `truncate(name, size)` | Changes part of a file. |
| `rename(from, to)`, `remove(name)` | Renames or removes a file. |
| `read(name)`, `read_at(name, offset, edit buffer)` | Reads a file or part of one, and repairs the damage that it meets. |
| `names(prefix)`, `size_of(name)` | Lists the files, or gives one's size. |
| `space()` | Says where every byte is: data, parity, padding, catalog and free space. |
| `replace_disk(at, disk)` | Puts in a new disk, and rebuilds it. An old disk that's online is read until the new one is filled, so it covers for damage on the others, which is repaired too. |
| `rebuild()` | Brings up to date a disk that's *stale*, because it was away or blank. Until then, it can't stand in for another. |
| `scrub()` | Checks and repairs every stripe in use, including its parity. |
| `health(at)` | Says whether a disk is stale, and how often it has failed a read or returned wrong bytes. |
| `disk(at)` | The disk itself, to look at or to damage. |

Each change is on the disks when its call returns. core/errors.stet lists the failures.

A `Disk` is memory, made by `Disk.new(sectors, sector_size)` or `Disk.from_image(bytes)`. Save its
`image()` to keep it. It counts `sectors_read` and `sectors_written`, and goes wrong when you call
`unplug()`, `unplug_after(sectors)`, `make_unreadable(sector)` or `corrupt(byte_offset)`.

## How it works
core/layout.stet has a picture of some stripes. A pointer to one holds its address, its record's size
and a CRC-64. If the data doesn't match, each disk's part is rebuilt from parity in turn until it
does, which names the disk that lied.

Names and pointers are in a journal, whose blocks are stripes like any other. A change writes its
data and its journal entry to free space, and then updates a label on each disk. The whole catalog is
also held in memory, so a change reads nothing.

## What the checksum can't do
A CRC-64 notices any damage that's within eight consecutive bytes of a record, and misses about one
in 2^64 of other random damage. It's no defense against someone who chooses the damage. XOR nine
bytes of a record with `85 1e 0e af 2b af d8 92 01`, which is its polynomial, and the file reads back
wrong with no error. A scrub then blames the disk that has the parity, and rewrites the parity to
agree with the wrong bytes. A guess at which disk lied is judged by the same CRC, and can be fooled in
the same way. If someone could tamper with the disks, sign your files. Recovery from a missing disk
alone involves no guess.

## What's proved
- For any number of disks, record size and address, the layout puts no two sectors of a parity row on
  one disk, and keeps a stripe within its own addresses. A stripe has the fewest sectors that hold
  its record and parity, plus at most one of padding. That reads and writes follow this layout is
  only tested.
- One stripe's data, parity and padding add up to exactly the space that it takes. The pool's totals
  are only tested.
- `write`, `write_at`, `append`, `truncate`, `rename` and `remove` never read from a disk.
- `read_at`, which `read` calls, and the walk over the stripes in a scrub, a rebuild or a
  replacement write to a disk only through one repair function. It's reached only with a stripe
  whose data matches its pointer's checksum, which is checked on every call. That it then writes the
  right sectors is only tested.

## What's only tested
- Every file reads correctly with any one disk missing, lying or losing sectors, and the liar is
  named. The parity, the allocator and the whole pool are each compared with a plain version.
- A rebuild or a replacement reads and writes only stripes in use, and the labels.
- Replacing a working disk keeps every file that could be read just before, with wrong bytes or
  unreadable sectors on any disks, and even if the new disk fails. After a success, each file that
  had a part on the old disk survives the loss of any one disk. If yet another disk goes offline
  meanwhile, a file that also has damage elsewhere may need that one plugged back in.
- A power failure after any sector, on each disk, leaves a write whole or absent.
- A full pool can always be emptied, and scattered free space can be used.
- A forged label or catalog doesn't cause a panic. Indexes and arithmetic are checked at run time.

## Speed
bench/main.stet stores a million descriptions of 300 bytes and 500 photographs of 4 MB on five disks.
Build it with `stet build bench/main.stet -o tmp/bench`, and run `tmp/bench 1000000 500`, which needs
4 GB. On one core, it measured:

| | Descriptions | Photographs |
|-|-|-|
| Write | 3.7 µs each | 1.1 GB/s on new disks, and then 2.4 GB/s |
| Read | 0.7 µs each | 2.7 GB/s, and no less with a disk missing |

Rebuilding a disk of that pool took 0.7 s, and opening it 0.2 s. A read checks each record that it
touches in full, however little it asks for. `write_at` slows down as one file is cut into more
pieces: 100,000 scattered writes into one file averaged 0.15 ms.
