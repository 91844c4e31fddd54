# Reviews

## 2027-01-09, after erasing was added
One bug was found, which is about speed. Within the limits that README.md gives, no file was lost or
read wrongly, and nothing panicked.

### What was tried
- 50,000 random runs of 150 steps beside a plain model, with every kind of change, snapshots and
  erasing. They had 3 to 255 disks that began full of noise, sectors of 512 to 4,096 bytes (also 513
  and 520), the smallest and largest record sizes, full pools, and names that were empty, long or not
  ASCII. One disk at a time was away, lying or failing, and the power was cut during changes.
- The ticket's case 5 with 4,287 lengths of name, and with 20,000 mixtures of lengths. No Cs were left.
- A file of 4.3 GB, written, patched, read without a disk and erased.
- A million files with up to 1,095 snapshots, for time.
- The gaps that README.md and NOTES.md name for erasing, saving images, assigning a disk and the CRC.

### Bugs
1. **Listing an old snapshot takes minutes.** On five disks of 1,500,000 sectors, write "text/0" to
   "text/999999" with 300 bytes each. Then, 1,095 times (daily for three years), take a snapshot and
   rewrite 100 other files. Call `names_in` on the first snapshot.
   - It should take a second or so. `names()` gives the same list in 0.05 s, only a ninth of the files
     ever changed, and README.md gives no such cost for listing.
   - It took **106 s**, and the list was right. It took 29 s with 365 snapshots, and 5.7 s with 100.
     With 100,000 files and 8,760 snapshots (hourly for a year) of 10 rewrites each, it took 36 s.

### For the owner to decide
These are known gaps that could hurt a user, worst first. Each was seen, on five disks of 400 sectors
unless it says otherwise.

1. **`erase` can succeed while most of a passport scan is still on the disks.**
   - Write a photo of 600,000 bytes, and then a scan of 239,616, which is refused as full. Remove the
     photo, write the scan again, and erase it. 419 sectors of the scan are left. The user stored it
     only once, and no call wipes free space. The ticket's limits don't include this.
   - Write a scan of 100,000 bytes, take a snapshot, write the scan again, and erase it. The snapshot
     still reads it whole, and nothing says so. Deleting the snapshot leaves 197 sectors.
   - Write 300,000 bytes, cut them to 50,000, and erase. 330 sectors are left. The ticket allows this.
2. **A scan that's in any snapshot can't be erased.** With daily snapshots, honoring one guest's
   request means deleting every snapshot since the scan was stored. This is NOTES.md's open question.
3. **A save that stops after one image can cost files that were recoverable.** README.md says only
   that such a mix "may not open". With one image newer than the rest, 589 of 3,000 mixes opened, with
   damaged files. On three disks, write a photo of 100,000 bytes and save. Write it again, write a
   text of 300 bytes twice, and save only disk 1. With a blank in place of disk 1, the first save
   opens whole. But the mix opens too, with both files damaged, and after that the blank gives
   `damaged_catalog`.
4. **Destroying the disk that `not_wiped` names can cost other files.** Write a scan of 100,000 bytes.
   Unplug disk 3, write two texts of 300 bytes, and plug it back in. Set disk 2 to go offline after 10
   sectors, and erase the scan, which fails with `not_wiped(2)`. Open with a blank for disk 2, and the
   second text is lost. That's two bad disks, but README.md says to destroy the disk without a word
   about rebuilding a stale one first.
5. **An erase that the power cut short can't be finished.** With a scan of 100,000 bytes, stop every
   disk after four sectors. After `open`, erasing again fails with `not_found`, and 187 sectors of the
   scan are left. The ticket allows this.
6. **`rebuild` succeeds without filling a blank disk that was assigned.** After
   `pool.disk(3) = Disk.new(400)`, it visits no stripe, and `health(3)` shows nothing wrong. Losing
   disk 1 then loses a photo.
7. **Chosen damage is read as right.** README.md's nine bytes gave a wrong photo with no error.
