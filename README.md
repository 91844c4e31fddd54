# stripefs
A file system on several simulated disks, as a Stet package. Each piece of a file is written as a
fresh stripe that's just wide enough for it, with an XOR parity sector for each row. A hotel's
description takes two sectors, and a photograph spreads over every disk. Any one disk can go missing
or return wrong bytes, and a lost disk is rebuilt by walking the files. Snapshots let you undo a bad
update, and erasing a file takes its bytes off the disks.

Add it to a program with `stet add PATH/TO/THIS/FOLDER local/stripefs`, and write
`may use Random`, indented, below its entry in package.stet. A new pool gets a random id, so that
another pool's disk is never taken for one of its own.

```stet
import local/stripefs { Disk, Pool }

fn main() {
  var disks = List.filled(5, Disk.new(2048))  // Five disks of 2,048 sectors.
  var pool = Pool.format(edit disks)
  pool.write("alpenhof/text", "Quiet rooms by the lake.")

  pool.disk(1).unplug()
  Console.print(pool.read("alpenhof/text").utf8_lossy())  // Quiet rooms by the lake.
  pool.replace_disk(1, Disk.new(2048))

  disks = pool.close()  // Everything is on the disks.
  pool = Pool.open(edit disks)
  files = pool.space().files
  Console.print("{files.data} {files.parity} {files.padding}")  // 24 512 488
}
```

`format` and `open` take the disks out of your list if they succeed. If they fail, it still has them
all, in the same order, so you can put things right and try again:

```stet
fn open_or_plug_in(edit disks: List<Disk>) -> Pool {
  Pool.open(edit disks) catch :offline(_) {
    for edit disk in disks { disk.plug_in() }
    Pool.open(edit disks)
  }
}
```

A snapshot is a named view of all the files, which never changes. It copies none of their bytes, so
take one before an update that might go wrong:

```stet
fn import_photographs(edit pool: Pool) {
  pool.write("alpenhof/photo", "The lake")
  pool.take_snapshot("before import")

  pool.write("alpenhof/photo", "The wrong hotel's car park")
  pool.write("alpenhof/menu", "The wrong hotel's menu")
  Console.print(pool.read_in("before import", "alpenhof/photo").utf8_lossy())  // The lake

  pool.restore_prefix("before import", "alpenhof/")  // This also removes the menu.
  Console.print(pool.read("alpenhof/photo").utf8_lossy())  // The lake
  pool.delete_snapshot("before import")
}
```

A file that's removed stays in the disks' images until another write lands on it. To destroy one,
erase it, and see [what that covers](#erasing):

```stet
fn destroy_passport_scan(edit pool: Pool) {
  pool.erase("guest/passport") catch :not_wiped(at) {
    Console.print("The scan is removed, but disk {at} may still hold some of it. Destroy that disk.")
  }
}
```

demo/main.stet is a longer tour, which `stet run demo/main.stet` builds and runs.

## Calls
| On a `Pool` | What it does |
|-|-|
| `format(edit disks, record_size)` | Makes an empty pool on 3 to 255 disks. Files are cut into records of up to 128 KiB by default. |
| `close()`, `open(edit disks)` | Gives the disks back, or opens them again in the same order. An unplugged or a blank disk can stand for a lost one. |
| `write(name, bytes)` | Creates or replaces a file. |
| `write_at(name, offset, bytes)`, `append(name, bytes)`, `truncate(name, size)` | Changes part of a file. |
| `rename(from, to)`, `remove(name)` | Renames or removes a file. |
| `erase(name)` | Removes a file, and overwrites its stripes with zeros. |
| `read(name)`, `read_at(name, offset, edit buffer)` | Reads a file or part of one, and repairs the damage that it meets. If it can't, it fails with `offline` while a disk is away, and otherwise with `damaged`. |
| `names(prefix)`, `size_of(name)` | Lists the files, or gives one's size. |
| `space()` | Says where every byte is: data, parity, padding, catalog and free space. Its `snapshots` are the stripes that only snapshots use. |
| `take_snapshot(snapshot)`, `snapshots()` | Takes a snapshot under a new name, or lists them, oldest first. |
| `names_in(snapshot, prefix)`, `size_in(snapshot, name)`, `read_in(snapshot, name)`, `read_at_in(snapshot, name, offset, edit buffer)` | Like `names`, `size_of`, `read` and `read_at`, in a snapshot. |
| `restore(snapshot, name)` | Makes one live file what it is in a snapshot. |
| `restore_prefix(snapshot, prefix)` | Makes the live files under a prefix exactly the snapshot's, as one change. The prefix `""` rolls back the whole pool. |
| `delete_snapshot(snapshot)`, `freed_by_deleting(snapshot)` | Deletes a snapshot, or says how many bytes of stripes that would free. |
| `replace_disk(at, disk)` | Puts in a new disk, and rebuilds it. An old disk that's online is read until the new one is filled, so it covers for damage on the others, which is repaired too. It stays if the new one fails. One that's offline is [gone once you replace it](#when-several-disks-fail). |
| `rebuild()` | Brings up to date a disk that's *stale*, because it was away or blank. Until then, it can't stand in for another. |
| `scrub()` | Checks and repairs every stripe in use, including its parity. |
| `health(at)` | Says whether a disk is stale, and how often it has failed a read or returned wrong bytes. |
| `disk(at)` | The disk itself, to look at or to damage. To put in another, use `replace_disk`. |

Each change is on the disks when its call returns. core/errors.stet lists the failures. A missing
snapshot is `no_snapshot`. When a snapshot's file is lost, a read, a scrub, a rebuild or a
replacement fails with `damaged_in_snapshots` and not `damaged`. That lists the live files that are
lost, and apart from them each snapshot's, as a `SnapshotFile { snapshot, name }`.

Pools that were saved before there were snapshots open as they are. Once a pool has had a snapshot,
that older code may refuse it with `damaged_catalog`.

A `Disk` is memory, made by `Disk.new(sectors, sector_size)` or `Disk.from_image(bytes)`. It counts
`sectors_read` and `sectors_written`, and goes wrong when you call `unplug()`,
`unplug_after(sectors)`, `make_unreadable(sector)` or `corrupt(byte_offset)`.

A disk that you assign, as in `pool.disk(3) = other`, counts as offline if it has another sector size
or too few sectors. One that fits counts as a disk that returns wrong bytes. `rebuild` skips it, and
it takes a scrub to mend it.

To keep a pool, save every disk's `image()`, all or none. A mix of old and new images may not open.
If just one is old, `open` mends it, or marks it as stale for `rebuild` to mend.

## When several disks fail
If disks fail during a change and leave two or more offline, it fails with `interrupted`. Files can
still be read, but changes, scrubs, rebuilds and replacing a working disk are refused.

**Replace any dead disks before you close the pool.** The only whole catalog may be the one in memory,
so closing can cost every file. Replacing them keeps the same files as if they had died between calls.
Each replacement but the last goes in, and fails with `offline` for a disk that's still away. Once one
leaves every disk online, the pool takes changes again, even if that call names lost files. The
interrupted change is then whole or absent, and stays that way.

If no disk is dead, as after a power failure, plug them back in, and close and open the pool.

**An offline disk is gone once you replace it,** even if the call then fails for another that's
offline. So first plug in any that were only unplugged.

## Erasing
`erase` removes a file, and before it returns, it writes zeros over the data, parity and padding of
every stripe that the file is stored in. Each is wiped whole, with any part that was overwritten or
cut off. It reads no disk, and works on a full pool, an empty file and one that's beyond repair. A
stale disk is wiped like the others. The space report ends up as it would after `remove`.

| It fails with | When | The file |
|-|-|-|
| `not_found` | There's no such file. | |
| `offline(at)` | Any disk is offline, even one with no part of the file. | Is as it was. |
| `shared_with(others)` | A snapshot or another live file uses one of its stripes. | Is as it was. |
| `not_wiped(at)` | One disk failed before it had taken its zeros. | Is removed, and wiped on the other disks. Destroy that one, since no rebuild or scrub wipes it. |
| `interrupted` | The power or several disks failed. | Is as it was, or removed. Zeros may be missing, and a file that's gone can't be erased again. |

A snapshot never changes, so **a file that's in one can't be erased until that snapshot is deleted.**
`shared_with` lists the other live `files`, and the snapshots' as `in_snapshots`. Live files only
share a stripe if one was restored from a snapshot. To erase one of those, remove the others first,
which leaves any stripes of their own unwiped.

Erasing doesn't cover:
- The file's name and checksums in the catalog.
- Stripes that the file had already stopped using, as when it was written again. A snapshot that has
  such an earlier version keeps it, and deleting the snapshot doesn't wipe it.
- Bytes left in free space by a write that was `interrupted`. One that's refused as `full` leaves none.
- Disks that have left the pool, and images that you saved.

## How it works
core/layout.stet has a picture of some stripes. A pointer to one holds its address, its record's size
and a CRC-64. If the data doesn't match, each disk's part is rebuilt from parity in turn until it
does, which names the disk that lied.

Names and pointers are in a journal, whose blocks are stripes like any other. A change writes its
data and its journal entry to free space, and then updates a label on each disk. The whole catalog is
also held in memory, so a change reads nothing.

A snapshot holds the names and pointers of just the files that differ in the next one, or in the live
files if it's the newest. A stripe is freed when the last pointer to it goes.

The catalog has one parity, like a file. So losing two disks can cost every file's name and pointers,
and every snapshot, unless you replace them while the pool is open.

## What the checksum can't do
A CRC-64 notices any damage that's within eight consecutive bytes of a record, and misses about one
in 2^64 of other random damage. It's no defense against someone who chooses the damage. XOR nine
bytes of a record with `85 1e 0e af 2b af d8 92 01`, which is its polynomial, and the file reads back
wrong with no error. A scrub then blames the disk that has the parity, and rewrites the parity to
agree with the wrong bytes. If someone could tamper with the disks, sign your files.

A guess at which disk lied is judged by the same CRC, and is easier to fool. Eight chosen bytes can
do it. So can about one in 2^17 of random damage, if a disk's part of one record is a multiple of
32,767 sectors, which takes records of about 32 MiB or more.

Pages that end in their own CRC-64, of the kind that xz uses, all have the same checksum. So an old
one can pass for a new one, if a disk silently drops a write or two disks are stale at once.

Recovery from one disk that's missing or stale involves no guess, if nothing else is wrong.

## What's proved
These hold for any number of disks and any sizes, as long as each disk has the pool's sector size
and enough sectors. A file is *whole* if every disk that's online has its part of it right. So when
a disk comes back, the files that it missed aren't whole until it's rebuilt.

The proofs share three gaps, which are only tested:
- That no call panics, and that a change succeeds when it should.
- That `open` finds the same files and snapshots. The proofs are about the open pool, and stop at
  `close` or a power failure.
- That files stay whole through a repair, a scrub, a rebuild or a replacement.

core/terms/ defines the main words that the claims use, and core/proofs/ has the lemmas.

**A file reads correctly with any one disk missing.**
- After a `write`, the file is whole. `write_at`, `append`, `truncate` and `rename` leave a whole file
  whole, with the bytes that it should have.
- Those calls and `remove` keep every other whole file as it was. If one fails, the open pool keeps
  them all.
- A change only succeeds if at most one disk is offline when it ends.
- If a file is whole and at most one disk is offline, `read` and `read_at` give exactly its bytes and
  write nothing. That doesn't rest on the checksum.

**A snapshot reads as the files did when it was taken, with any one disk missing.**
- A new snapshot has just the files that were live. No change to the live files, and no taking,
  restoring or deleting of another snapshot, alters which files it has or harms their stripes.
- If such a file is whole and at most one disk is offline, `read_in` and `read_at_in` give exactly its
  bytes.
- After `restore` or `restore_prefix`, the files that were asked for are the snapshot's, those under
  the prefix that it lacks are gone, and the other live files are as they were. If either fails, the
  open pool keeps them all.
- `snapshots`, `names_in` and `size_in` are only tested.

**One stripe is read whatever is wrong with one disk.** If that disk is offline, reports its bad
sectors or is the only stale one, the bytes are exactly those that were written. If it lies, they
have the pointer's CRC. Only one stripe is proved: that a file, live or in a snapshot, survives a
disk that's stale, losing sectors or lying is only tested. So is naming the liar.

**Stripes follow the layout.** It puts no two sectors of a parity row on one disk, and gives a stripe
the fewest sectors that hold its record and parity, plus at most one of padding. A write sends each
disk its part at the place that the layout gives, and changes no byte outside of the stripe.

**A repair writes only what's right.** It's made only from a stripe whose data matches its checksum
and whose parity matches its data. The checksum is tested on every call. A disk that has its part
right isn't written, and any other is sent that part and nothing else. Once a stripe has been
repaired, each disk that's online has its part, or its replacement was sent it. `read_at`,
`read_at_in` and the walk of a scrub, a rebuild or a replacement write in no other way.

**A change never reads a disk, or writes to a stripe that's in use.** Each address is always free,
or in one stripe that files or snapshots use, or in one block of the journal, and fresh stripes go
only to free ones. Apart from those, a change writes only labels, and `erase` its zeros. A file's old
stripes are freed only after the labels, and zeros go only to stripes that are free. That this makes
it safe from a power failure is only tested.

**A change that's refused as full writes none of its contents.** It writes no stripe of a file, and no
entry in the journal. It may first have rewritten the catalog of the files that were already there.

**Erasing zeros the stripes that the file is stored in, and harms no other file.** Copies of its bytes
[may remain elsewhere](#erasing).
- If `erase` succeeds, the file is gone, and every sector of those stripes is zeros on every disk. If
  it fails with `not_wiped`, that's so on every disk but the one that it names.
- Whether it succeeds or fails, the open pool keeps every other file and every snapshot, and this
  file too if it's still listed.
- It's refused if a disk is offline. Neither that nor `shared_with` changes any file or image.
- It reads no disk, and is never refused as full. That a full pool always has room to record the
  removal is only tested.
- That a failure names the right disks and files, and that the space report ends up as it would after
  `remove`, are only tested.

**The space report is exact.** Its fields add up to `total`. Each stripe that a live file or a
snapshot points to is counted once, with its parity and padding: in `snapshots` if no live file does,
and otherwise in `files` and `overwritten`. No other is held, so no call leaks space. The files' data
is the sum of their sizes, less a count of the bytes that they share. That this count is right is
only tested, as are `available` and `freed_by_deleting`.

**A read, a scrub, a rebuild or a replacement calls files damaged only if every disk is online.**
That `open` doesn't give up on a pool whose disks are just away is only tested.

**A failed `open` or `format` leaves you as many disks as you gave,** each with the size of the one
that was in its place. That they still hold the files after a failed `open` is only tested.

**An assigned disk that doesn't fit is unplugged** before any call reads a stripe or makes a change.
That each call then acts as it would with that disk missing is only tested.

**A scrub, a rebuild or a replacement visits only stripes that are in use.**

**A working disk stays in its place, and isn't written, while its replacement is filled.**
- If the call succeeds, each file that had a part on the old disk, live or in a snapshot, has been
  repaired, and that part has been sent to the new disk.
- Unless the catalog was lost, the call ends with a new disk that's online, or with the old one
  unwritten and as stale as it was.
- That these steps together never cost a file, and that the old disk is still sound after the next
  `open`, are only tested.

## What's only tested
- A pool agrees with a plain model while one disk at a time is missing, lying or losing sectors, and
  while it's closed and opened, scrubbed and given new disks. The model's snapshots are plain copies.
- A walk visits a shared stripe once, and names a lost file for every snapshot that has it.
- A snapshot holds only the files that differ from the next. test/many_snapshots.stet keeps a hundred
  of 100,000 files.
- Thousands of snapshots don't multiply the time of listing, restoring, deleting or opening, and a
  snapshot doesn't slow a long file's updates. test/timing.sh times them.
- A rebuild visits every stripe that a stale disk needs, and a disk is stale when it should be.
- After `open` and `rebuild`, a disk that missed the last change or walk has its part of it.
- Replacing a working disk keeps every file that could be read just before, with wrong bytes or
  unreadable sectors on any disks, and even if the new disk fails. After a success, each file that
  had a part on the old disk survives the loss of any one disk. If yet another disk goes offline
  meanwhile, a file that also has damage elsewhere may need that one plugged back in.
- A power failure leaves a change whole or absent, and costs no file in a read's repair, a scrub, a
  rebuild, a replacement or an `open`. An erased file may be gone without all of its zeros. On small
  pools, it's tried after every sector of each disk: on three to five disks for a change, three or
  four for a repair or a replacement, and three for an `open`, a second failure or a change that
  involves a snapshot. Random runs try many failures in a row, on three to five disks. A disk that
  stops before the others may be stale afterward. Until it's rebuilt, losing another counts as
  losing two, and can cost the whole catalog.
- Disks that die during a change, a scrub or a replacement, and are then replaced, cost just the files
  that they would have between calls. Random runs try any number of them, on three to six disks.
- A `format` that succeeds gives a pool that opens, wherever the power fails, on three or four disks.
- A full pool can always be emptied, with or without snapshots, and scattered free space can be used.
- A forged label or catalog doesn't cause a panic. Indexes and arithmetic are checked at run time.

## Speed
bench/main.stet stores a million descriptions of 300 bytes and 500 photographs of 4 MB on five disks.
Build it with `stet build bench/main.stet -o tmp/bench`, and run `tmp/bench 1000000 500`, which needs
4 GB. On one core, it measured:

| | Descriptions | Photographs |
|-|-|-|
| Write | 3.7 µs each | 1.1 GB/s on new disks, and then 2.4 GB/s |
| Read | 0.7 µs each | 2.7 GB/s, and no less with a disk missing |

Rebuilding a disk of that pool took 0.7 s, and opening it 0.2 s. A read checks each record that it
touches in full, however little it asks for. `write_at` slows down as one file is cut into more
pieces, so the total time grows with the square of their number: 50,000 scattered writes into one
file took 0.7 s, and 200,000 took 10 s.

Taking a snapshot doesn't depend on the number of files. Finding one file in a snapshot takes a lookup
for each later snapshot. Listing it, restoring a prefix or deleting it goes through the later ones
once at most, for all the files. `open` repeats the deletions until the journal is next compacted,
with one such pass for them all. With a million descriptions and 1,095 snapshots, listing the oldest
took 0.3 s. Deleting one in which every file differs took 1.4 s, and opening then 1.8 s, against 1.5 s.

A change to a file that's the same as in the newest snapshot copies all of its pointers. Once it
differs, updates take about as long as they do without the snapshot.

Erasing a description took 2.7 µs, against 2.1 µs for removing it, and erasing a file of 2 GB took
0.2 s. A refusal with `shared_with` looks through all the files, which took 23 ms for a million.

If the power failed among the labels of a change, `open` also checks that change's stripes. If it
failed among those of a scrub, a rebuild, a replacement or an `open`, it takes as long as a scrub.
