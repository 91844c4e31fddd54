# Notes

## Open questions
None.

## Rules that must always hold
1. Every file reads back as it was written, with any one disk missing or returning wrong bytes. With
   more damage than that, a read gives the right bytes or fails. A CRC-64 tells right bytes from
   wrong ones, so this leaves out wrong bytes that have the right CRC, whether a disk returns them
   or a guess at a repair makes them. It has no such limit when the only fault is one disk that's
   missing, or that's stale because it was away or blank.
2. No two sectors that are protected by the same parity share a disk.
3. A repair is written back only when the reconstructed data matches its checksum.
4. A change never reads from a disk, and never touches a stripe that's in use, by a live file or by
   a snapshot. If the power fails, it happened entirely or not at all, except that an erased file
   may be gone without all of its zeros.
5. A rebuild or a replacement visits only space that's in use. It and a scrub visit a stripe once,
   however many files and snapshots share it.
6. The space report counts parity and padding exactly, and reports every byte once. Deleting the
   last user of a stripe always gives it back.
7. Replacing a working disk never costs a file, live or in a snapshot, whether it succeeds or fails.
8. A failed `open`, or a new disk that fails, never takes a working disk away. A failed `open` or
   `format` leaves the caller every disk, in the order given, and a failed `open` costs no file.
9. A file is called damaged only when every disk is online.
10. Until it's deleted, a snapshot reads exactly as the files did when it was taken, whatever changes
    follow, with any one disk missing or lying. Rule 1's limit on the CRC applies.
11. A full pool can always be emptied. Removing or erasing a file and deleting a snapshot are never
    refused as full, even if they free nothing.
12. The room that a snapshot takes, on the disks and in memory, grows with the files changed since,
    and not with the number of files. It holds only the files that differ in the next snapshot, or in
    the live files if it's the newest. Taking, restoring and deleting copy no file's bytes.
13. When erasing succeeds, every stripe that the file was stored in is all zeros, on every disk.
    So it's refused if a snapshot or another live file shares one of them. Erasing reads no disk.
14. If they're replaced before the pool is closed, disks that die during a change cost no more of the
    other files than if they had died earlier.
15. A change that's refused as full leaves none of its contents on the disks, and no parity of them.

## Other rules that a user would notice
- A name is any text. There are no folders, and `names` lists in order of bytes.
- A file has no gaps: `write_at`, `read_at` and `truncate` refuse an offset beyond its end.
- A partial overwrite gets its own stripe. The old stripe is held, and reported as
  `Space.overwritten`, until no live file uses any of it. If a snapshot still does, it then counts
  whole in `Space.snapshots`.
- A byte that several live files share counts once, so `Space.files.data` can be less than the sum of
  their sizes.
- Padding is the zeros in a stripe's last sector, plus the sector that makes its count even.
- A pool needs three disks, since two could each run alone and disagree about which is newer.
- `format` needs every disk to stay online. If it fails partway, what they held may be gone.
- All disks have one sector size, of at least 512 bytes. The pool uses as much of each as the
  smallest had when it was formatted, and `Space.total` counts only that.
- A record is cut shorter when no hole is large enough for it, which costs more parity.
- Room is held back for rewriting the catalog, so that `remove`, `erase` and `delete_snapshot` always
  fit. Any other change, even `truncate` or `rename`, can fail with `full`. Replacing a file needs
  room for both versions.
- A restore is refused as full only if it makes the catalog larger. So rolling back to the newest
  snapshot always works.
- The first change to a file after a snapshot keeps a copy of its name and all of its pointers. That
  counts in `Space.catalog`, and not in `Space.snapshots` or `freed_by_deleting`.
- A missing snapshot or file, or a snapshot's name that's taken, is reported before a disk failure,
  and a disk failure before `full`. A restore that alters no file is still a change.
- `erase` reports a missing file first, then the first disk that's offline, then an interrupted pool,
  and then `shared_with`. None of those writes a sector. An empty file has no stripe to share, so it
  can be erased while a snapshot has it.
- `erase` also zeros the sector that makes a stripe's count even, which may hold older bytes.
- `erase` fails with `not_wiped` only if the disk that failed missed some of its zeros. One that fails
  during the call and has no sector of the file's stripes is just left offline and stale. If several
  disks fail, even after the file is removed, the pool is `interrupted`.
- If only live files are lost, a call fails with `damaged`. If any snapshot's file is, it fails with
  `damaged_in_snapshots`, which lists the live ones too. A walk lists the oldest snapshot's first,
  and each one's in order of name. A read names only the file and the snapshot that it was asked for.
- A disk that fails a write is taken offline. A disk that was offline during a change or an `open`,
  or whose label is damaged at `open`, is stale until a `rebuild` or a `scrub` succeeds. A stale
  disk that's replaced is still stale if it's put back.
- `open` mends a disk whose label is one behind. It checks the catalog and the last change's
  stripes, or every stripe if what the disk missed was a scrub, a rebuild, a replacement or part of
  an `open`. The disk is left stale only if it has a part in a stripe of that change that can't be
  recovered. Taking, restoring and deleting write no stripes but the catalog's.
- Changes are refused while one disk is offline and another is offline or stale. Reads are still
  tried. `open` needs all the disks but one to be online, and two readable labels. If one is
  stale, `open` may need all the others, and fails with `offline` until they're back.
- A call that can't recover a file while disks are offline fails with `offline` for the first of
  them, even if that disk has no part of the file. To learn what's lost without a disk, replace it,
  or give `open` a blank one.
- An assigned disk that doesn't fit is unplugged by the next call that reads, changes or walks the
  pool. `open` refuses such a disk with `unsuitable_disk`, even if it's unplugged.
- Each row of a stripe can lose a sector on a different disk, if the disks report it. Wrong bytes
  that aren't reported can be undone on only one disk for each stripe.
- A read doesn't look at a stripe's parity unless its data is damaged or is partly on a stale disk.
  So parity that's gone bad waits for a scrub, or for a rebuild or a replacement that visits it.
- Replacing a working disk checks the catalog, and every stripe of each file that has a part on that
  disk, live or in a snapshot. If such a file is beyond repair in any stripe, it's named, and the new
  disk goes in stale. Other files aren't looked at.
- If a working disk's replacement fails at any point, the old disk stays, online and as stale as it
  was. The call fails with `offline` for that position, even if some files were already lost or
  another disk failed too. The old disk isn't written, unless the catalog was lost and has to be
  written again. If it fails that write, it goes offline like any other.
- If another disk fails during such a replacement, the call fails. The old disk stays, unless the
  new one works and has all that the old one could give.
- If an offline disk's replacement fails partway, it goes in offline and stale.
- Replacing a disk in an interrupted pool leaves the change absent, except that an `erase` which got
  as far as its zeros has removed its file. The pool stays interrupted if the call ends with any disk
  offline, even the new one. Plugging that disk back in doesn't end it, but `open` does.
- The counts in `health` start at zero when a pool is opened, and leave out labels.
- A disk is assumed to write each sector entirely or not at all.
