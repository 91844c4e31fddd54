# Reviews

## 2027-01-09, after erasing was added
One bug was found, which is about speed. Within the limits that README.md gives, no file was lost or
read wrongly, and nothing panicked.

### What was tried
- 50,000 random runs of 150 steps beside a plain model, with every kind of change, snapshots and
  erasing. They had 3 to 255 disks that began full of noise, sectors of 512 to 4,096 bytes (also 513
  and 520), the smallest and largest record sizes, full pools, and names that were empty, long or not
  ASCII. One disk at a time was away, lying or failing, and the power was cut during changes.
- The ticket's case 5 with 4,287 lengths of name, and with 20,000 mixtures of lengths. No Cs were left.
- A file of 4.3 GB, written, patched, read without a disk and erased.
- A million files with up to 1,095 snapshots, for time.
- The gaps that README.md and NOTES.md name for erasing, saving images, assigning a disk and the CRC.

### Bugs
1. **Listing an old snapshot takes minutes.** On five disks of 1,500,000 sectors, write "text/0" to
   "text/999999" with 300 bytes each. Then, 1,095 times (daily for three years), take a snapshot and
   rewrite 100 other files. Call `names_in` on the first snapshot.
   - It should take a second or so. `names()` gives the same list in 0.05 s, only a ninth of the files
     ever changed, and README.md gives no such cost for listing.
   - It took **106 s**, and the list was right. It took 29 s with 365 snapshots, and 5.7 s with 100.
     With 100,000 files and 8,760 snapshots (hourly for a year) of 10 rewrites each, it took 36 s.

### For the owner to decide
These are known gaps that could hurt a user, worst first. Each was seen, on five disks of 400 sectors
unless it says otherwise.

1. **`erase` can succeed while most of a passport scan is still on the disks.**
   - Write a photo of 600,000 bytes, and then a scan of 239,616, which is refused as full. Remove the
     photo, write the scan again, and erase it. 419 sectors of the scan are left. The user stored it
     only once, and no call wipes free space. The ticket's limits don't include this.
   - Write a scan of 100,000 bytes, take a snapshot, write the scan again, and erase it. The snapshot
     still reads it whole, and nothing says so. Deleting the snapshot leaves 197 sectors.
   - Write 300,000 bytes, cut them to 50,000, and erase. 330 sectors are left. The ticket allows this.
2. **A scan that's in any snapshot can't be erased.** With daily snapshots, honoring one guest's
   request means deleting every snapshot since the scan was stored. This is NOTES.md's open question.
3. **A save that stops after one image can cost files that were recoverable.** README.md says only
   that such a mix "may not open". With one image newer than the rest, 589 of 3,000 mixes opened, with
   damaged files. On three disks, write a photo of 100,000 bytes and save. Write it again, write a
   text of 300 bytes twice, and save only disk 1. With a blank in place of disk 1, the first save
   opens whole. But the mix opens too, with both files damaged, and after that the blank gives
   `damaged_catalog`.
4. **Destroying the disk that `not_wiped` names can cost other files.** Write a scan of 100,000 bytes.
   Unplug disk 3, write two texts of 300 bytes, and plug it back in. Set disk 2 to go offline after 10
   sectors, and erase the scan, which fails with `not_wiped(2)`. Open with a blank for disk 2, and the
   second text is lost. That's two bad disks, but README.md says to destroy the disk without a word
   about rebuilding a stale one first.
5. **An erase that the power cut short can't be finished.** With a scan of 100,000 bytes, stop every
   disk after four sectors. After `open`, erasing again fails with `not_found`, and 187 sectors of the
   scan are left. The ticket allows this.
6. **`rebuild` succeeds without filling a blank disk that was assigned.** After
   `pool.disk(3) = Disk.new(400)`, it visits no stripe, and `health(3)` shows nothing wrong. Losing
   disk 1 then loses a photo.
7. **Chosen damage is read as right.** README.md's nine bytes gave a wrong photo with no error.

## 2027-01-09, a second look at the same code
This looked where the review above didn't: several bad disks at once, the space report, and the time
of other calls when there are snapshots. Two more bugs were found, both about speed. Within the limits
that README.md gives, no file was lost or read wrongly, and nothing panicked.

### What was tried
- 58,000 random runs of 119 steps beside a model that knows which write each byte came from. On three
  to six disks, any number went offline at any sector, also during `open`. New disks failed, replaced
  ones were put back, and interrupted pools were used. After each step, a disk that the others should
  cover for was lost. The runs also checked the files' data in the space report, `freed_by_deleting`,
  that a write well within `available` fits, and that no erased bytes were left.
- 100,000 runs with wrong bytes and unreadable sectors on any disks at once, with snapshots and files
  of zeros. No scrub, rebuild or replacement cost a file, and a scrub named just the lost ones.
- The time and memory of appending, patching, truncating, deleting snapshots, opening and replacing
  two disks, with up to a million files or 8,760 snapshots.

### Bugs
Both are on five disks with room to spare, and default record sizes.

1. **Deleting one old snapshot takes minutes, and so does every `open` after it.** Write "text/0" to
   "text/999999" with 300 bytes each. Take the snapshot "a", write them all again, take "b", and write
   them all again. Then, 1,095 times, take a snapshot and rewrite 100 files at random. Delete "b",
   close the pool and open it.
   - Each should take a second or so. Without the later snapshots, deleting took 0.8 s, and just
     before the deletion, `open` took 1.1 s. README.md says that deleting takes time for each file
     that differs in the next snapshot, and not that the later ones multiply it.
   - Deleting took **106 s**, `open` took **102 s**, and a second `open` took 101 s. With 100 later
     snapshots, each took about 4.5 s.
2. **One snapshot makes updates near the end of a long file 340 times slower.** Write "bookings" with
   nothing, append 300 bytes 300,000 times, and take a snapshot. Then, 300,000 times, use `write_at`
   to replace one of the last 1,000 entries exactly, chosen at random.
   - It should take about 0.4 s, as it does without the snapshot. README.md warns of writes that cut
     a file into more pieces, but these add none. NOTES.md gives a cost only for the first change
     after a snapshot.
   - It took **136 s**, and the bytes were right. Replacing each entry once, from last to first, took
     57 s against 0.4 s.

### For the owner to decide
These are more known gaps that could hurt a user, worst first. Each was seen on five disks. In the
first three, they have 2,000 sectors, and begin with 1,000 texts of 300 bytes.

1. **If two disks die during a change, doing what the error says loses every file.** Set disks 1 and 2
   to go offline after no sectors, and write a text. It fails with `interrupted`, which says to open
   the pool again, and `replace_disk` is refused. 799 texts can still be read. After `close`, opening
   with two blanks fails with `damaged_catalog`. If the same disks die between calls, replacing them
   keeps those 799. Nothing says to copy the files out before closing.
2. **A disk that missed a few writes puts every older file at risk until it's rebuilt.** Unplug one
   disk, write five new texts, plug it in, close, and open with a blank for another. For 10 of the 20
   pairs of disks, that fails with `damaged_catalog`, though each of the 1,000 older texts lacks only
   one disk. README.md says that the catalog has one parity.
3. **A `replace_disk` that fails with `offline` may already have dropped the old disk.** Add a photo,
   and unplug disk 1, which is sound, and disk 2, which is dead. Replacing disk 1 fails with
   `offline(2)`, which reads as a refusal. But disk 1 is gone, so it can't be plugged back in, and
   replacing disk 2 then loses the photo and 201 texts.
4. **Daily snapshots of a growing file fill the pool, and the report doesn't point to them.** On disks
   of 400,000 sectors, take a snapshot and append 300 bytes to a log 1,000 times, each day. The pool of
   1 GB is full on day 103, with a log of 31 MB and 820 MB `free`. `Space.snapshots` and every
   `freed_by_deleting` are zero. Without snapshots it lasts 854 days. NOTES.md gives the rule.
5. **The list of lost files can take gigabytes.** With a million texts and 365 snapshots, lose two
   disks and replace them. The failure lists 73 million files, and memory peaks at 7.1 GB, against
   1.5 GB without snapshots. Until that call ends, the only whole catalog may be the one in memory.
6. **`open` can be slow after all the snapshots are gone.** Rewrite a million texts across 1,095
   snapshots, and delete those from the newest. That took 57 s, and `open` then took 50 s. README.md
   says that it repeats the deletions.
