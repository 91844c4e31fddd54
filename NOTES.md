# Notes

## Open questions
None.

## Rules that must always hold
1. A file reads back as it was written, and a snapshot as the files were when it was taken, with any
   one disk missing or returning wrong bytes. With more damage than that, a read gives the right
   bytes or fails. This leaves out wrong bytes that have the right CRC-64, whether a disk returns
   them or a guess at a repair makes them. It has no such limit when the only fault is one disk
   that's missing, or that's stale because it was away or blank.
2. No two sectors that are protected by the same parity share a disk.
3. A repair is written back only when the reconstructed data matches its checksum.
4. A change, including an erase, never reads from a disk, and never touches a stripe that a live
   file or a snapshot uses. If the power fails, it happened entirely or not at all, except that an
   erased file may be gone without all of its zeros. If it's refused as full, it leaves none of its
   contents on the disks, and no parity of them.
5. A rebuild or a replacement visits only space that's in use. It and a scrub visit a stripe once,
   however many files and snapshots share it.
6. The space report counts parity and padding exactly, and reports every byte once. Deleting the
   last user of a stripe always gives it back.
7. Replacing a working disk never costs a file, live or in a snapshot, whether it succeeds or fails.
   A new disk that fails never takes the working one away.
8. A failed `open` or `format` leaves the caller every disk, in the order given. A failed `open`
   costs no file, and never takes a working disk away.
9. A file is called damaged only when every disk is online.
10. A full pool can always be emptied. Removing or erasing a file and deleting a snapshot are never
    refused as full, even if they free nothing.
11. A snapshot holds only the files that differ in the next one, or in the live files if it's the
    newest. So its room, on the disks and in memory, doesn't grow with the number of other files.
    Taking, restoring and deleting copy no file's bytes, and write no stripes but the catalog's.
12. When erasing succeeds, every stripe that the file was stored in is all zeros, on every disk.
    So it's refused if a snapshot or another live file shares one of them.
13. If they're replaced before the pool is closed, disks that die during a change cost no more of
    the other files than if they had died earlier.

## Other rules that a user would notice

### Files and failures
- A name is any text. There are no folders, and `names` lists in order of bytes.
- A file has no gaps: `write_at`, `read_at` and `truncate` refuse an offset beyond its end.
- A call reports a missing file or snapshot, a snapshot's name that's taken, or `past_end` before a
  disk failure, and a disk failure before `full`. That holds even for a restore that alters no file.
- After a missing file, `erase` reports the first disk that's offline, then an interrupted pool, and
  then `shared_with`. None of those writes a sector. An empty file has no stripe to share, so it can
  be erased while a snapshot has it.
- A disk that fails during an `erase`, but has no sector of the file's stripes, doesn't cause
  `not_wiped`. It's just left offline and stale.
- A call that can't recover a file while disks are offline fails with `offline` for the first of
  them, even if that disk has no part of the file. To learn what's lost without a disk, replace it,
  or give `open` a blank one.
- Lost files are listed for the oldest snapshot first, and each one's in order of name. A read names
  only the file and the snapshot that it was asked for.

### Space
- All disks have one sector size, of at least 512 bytes. The pool uses as much of each as the
  smallest had when it was formatted, and `Space.total` counts only that.
- A whole sector of padding isn't written with its stripe, so it may hold older bytes until an
  `erase` zeros it.
- A record is cut shorter when no hole is large enough for it, which costs more parity.
- A partial overwrite gets its own stripe. The old stripe is held, and reported as
  `Space.overwritten`, until no live file uses any of it. If a snapshot still does, it then counts
  whole in `Space.snapshots`.
- Room is held back for rewriting the catalog. Any change that rule 10 doesn't name can fail with
  `full`, even `truncate` or `rename`, and replacing a file needs room for both versions. A restore
  is refused only if it makes the catalog larger, so rolling back to the newest snapshot always
  works.
- A refusal as full never alters `Space.available`. It may shrink `Space.catalog` if the call writes
  bytes, or is a `truncate` or a `rename` in a pool with no snapshot. Any other writes nothing.

### Disks
- A disk is assumed to write each sector entirely or not at all.
- `format` needs every disk to stay online. If it fails partway, what they held may be gone.
- `open` needs two readable labels, and all the disks but one to be online. If one is stale, it may
  need all the others, and fails with `offline` until they're back. It refuses a disk that doesn't
  fit with `unsuitable_disk`, even if that's unplugged.
- A disk that was offline during a change or an `open`, or whose label is damaged at `open`, is
  stale until a `rebuild` or a `scrub` succeeds. A stale disk that's replaced is still stale if it's
  put back.
- Changes are refused while one disk is offline and another is offline or stale. Reads are still
  tried.
- `open` mends a disk whose label is one behind. It checks the catalog and the last change's
  stripes, or every stripe if what the disk missed was a scrub, a rebuild, a replacement or part of
  an `open`. The disk is left stale only if it has a part in a stripe of that change that can't be
  recovered.
- Each row of a stripe can lose a sector on a different disk, if the disks report it. Wrong bytes
  that aren't reported can be undone on only one disk for each stripe.
- A read doesn't look at a stripe's parity unless its data is damaged or is partly on a stale disk.
  So parity that's gone bad waits for a scrub, or for a rebuild or a replacement that visits it.
- The counts in `health` start at zero when a pool is opened, and leave out labels.

### Replacing a disk
- Replacing a working disk checks just the catalog, and every stripe of each file that has a part on
  that disk, live or in a snapshot. If such a file is beyond repair in any stripe, it's named, and
  the new disk goes in stale.
- If the new disk fails at any point, the working one stays, online and as stale as it was. The call
  fails with `offline` for that position, even if some files were already lost or another disk
  failed too. The old disk isn't written, unless the catalog was lost and has to be written again.
  If it fails that write, it goes offline like any other.
- If another disk fails meanwhile, the call fails. The old disk stays, unless the new one works and
  has all that the old one could give.
- If an offline disk's replacement fails partway, it goes in offline and stale.
- Replacing a disk in an interrupted pool leaves the change absent, except that an `erase` which got
  as far as its zeros has removed its file. The pool stays interrupted if the call ends with any
  disk offline, even the new one. Plugging that disk back in doesn't end it, but `open` does.
