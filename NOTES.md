# Notes

## Open questions
- SPEC.md doesn't say what a write into the middle of a record does. Copying the rest of the record
  would need its parity while a disk is missing, which "writes never read old parity" forbids. So
  such a write gets a stripe of its own, and the old stripe stays until none of its bytes are in
  use. Is the space that this holds (`Space.overwritten`) acceptable?
- SPEC.md counts "padding" without defining it. Here it's the zeros that fill a stripe's last
  sector, and the one sector that rounds a stripe up to an even count, so that no hole is too small
  to use.

## Rules that must always hold
1. Every file reads back as it was written, with any one disk missing or returning wrong bytes. With
   more damage than that, a read gives the right bytes or fails.
2. No two sectors that are protected by the same parity share a disk.
3. A repair is written back only when the reconstructed data matches its checksum.
4. A write never reads from a disk, and never touches a stripe that's in use. If the power fails, it
   happened entirely or not at all.
5. A rebuild visits only space that's in use.
6. The space report counts parity and padding exactly, and accounts for every byte.
