# Notes

## Open questions
1. **Should a stronger hash replace the CRC-64?** Its limits (README.md) don't all need someone who
   tampers. With pages that end in their own CRC-64 and two stale disks, a rebuild can write wrong
   bytes and report success. A cryptographic hash would end that, but changes the format and is
   slower.
2. **Should the catalog survive the loss of two disks?** It has one parity, like a file. If the power
   stops one disk early in a change, and another is lost before the rebuild, `open` can fail with
   `damaged_catalog`, and no file can be reached. It could be copied to more disks, or `open` could
   offer to go back one change.
3. **Should a disk whose label is one change old be checked at `open`?** It's trusted, since a power
   failure leaves such disks whole. An image that was saved one change too early isn't, and `rebuild`
   skips it. Checking would make `open` scrub the pool after a power failure.
4. **Should a read fail with `offline`, not `damaged`, when a disk that's away might save the file?**
   The other calls do. A read says `damaged`, so its caller could give up on a file that's whole.
5. **Should a pool give back the disks that it doesn't keep?** A failed `open` or `format` drops them
   all, so a caller has to keep a copy to try again. `replace_disk` drops the old one, even if it
   worked and the new one failed, which leaves the pool with no disk to spare.
6. **Should `disk(at)` stop a caller from assigning another disk?** A blank one isn't marked stale, so
   `rebuild` skips it. One with larger sectors makes a read panic, and a scrub reports success on
   one with smaller sectors without mending it. It could offer only the calls that damage a disk.
7. **Do files get many scattered `write_at` calls?** Their total time grows with the square of their
   number: 50,000 into one file took 0.7 s, and 200,000 took 10 s. A tree of pieces would avoid that.

## Rules that must always hold
1. Every file reads back as it was written, with any one disk missing or returning wrong bytes. With
   more damage than that, a read gives the right bytes or fails. A CRC-64 tells right bytes from
   wrong ones, so this leaves out wrong bytes that have the right CRC, whether a disk returns them or
   a guess at a repair makes them. It has no such limit when the only fault is one disk that's
   missing, or that's stale because it was away or blank.
2. No two sectors that are protected by the same parity share a disk.
3. A repair is written back only when the reconstructed data matches its checksum.
4. A write never reads from a disk, and never touches a stripe that's in use. If the power fails, it
   happened entirely or not at all.
5. A rebuild or a replacement visits only space that's in use.
6. The space report counts parity and padding exactly, and accounts for every byte.
7. Replacing a working disk never costs a file, whether it succeeds or fails.

## Other rules that a user would notice
- A name is any text. There are no folders, and `names` lists in order of bytes.
- A file has no gaps: `write_at`, `read_at` and `truncate` refuse an offset beyond its end.
- A partial overwrite gets its own stripe. The old stripe is held, and reported as
  `Space.overwritten`, until none of it is in use.
- Padding is the zeros in a stripe's last sector, plus the sector that makes its count even.
- A pool needs three disks, since two could each run alone and disagree about which is newer.
- `format` needs every disk to stay online. If it fails partway, what they held may be gone.
- All disks have one sector size, of at least 512 bytes. The pool uses as much of each as the smallest
  had when it was formatted, and `Space.total` counts only that.
- A record is cut shorter when no hole is large enough for it, which costs more parity.
- Room is held back for rewriting the catalog, so that `remove` always works. Any other change,
  even `truncate` or `rename`, can fail with `full`. Replacing a file needs room for both versions.
- A disk that fails a write is taken offline. A disk that was offline during a change or an `open`,
  or whose label is damaged at `open`, is stale until a `rebuild` or a `scrub` succeeds. A stale disk
  that's replaced is still stale if it's put back.
- Changes are refused while one disk is offline and another is offline or stale. Reads are still
  tried. `open` needs all the disks but one to be online, and two readable labels. If one is
  stale, `open` may need all the others, and fails with `offline` until they're back.
- Only a read reports damage that an offline disk might undo. `open`, `scrub`, `rebuild` and
  `replace_disk` fail with `offline` instead. To learn what's lost without that disk, replace it, or
  give `open` a blank one.
- Each row of a stripe can lose a sector on a different disk, if the disks report it. Wrong bytes
  that aren't reported can be undone on only one disk for each stripe.
- A read doesn't look at a stripe's parity unless its data is damaged or is partly on a stale disk.
  So parity that's gone bad waits for a scrub, or for a rebuild or a replacement that visits it.
- Replacing a working disk checks the catalog, and every stripe of each file that has a part on that
  disk. If such a file is beyond repair in any stripe, it's named, and the new disk goes in stale.
  Other files aren't looked at.
- If a working disk's replacement fails partway, it goes in offline and stale, and the call fails
  with `offline` for that position, even if some files were already lost.
- If another disk fails during such a replacement, the call fails. The old disk stays, unless the new
  one works and has all that the old one could give.
- The counts in `health` start at zero when a pool is opened, and leave out labels.
- A disk is assumed to write each sector entirely or not at all.
