# Reviews

## 2027-01-07, of commit 8bea2fc
NEW stands for `00112233445566778899aabbccddeeff`. Unless it says otherwise, each case starts from
`make sky --stars 100003 --seed -7`, `index sky list` and `cp sky spare`.

### Bug: `repair` silently undoes a correction, and `locate` calls the wrong stars intact
    set-star sky list 100002 NEW    # set star 100002, checksum ec075e4555a17f36
    locate spare list               # intact
    printf X | dd of=sky bs=1 seek=1580000 conv=notrunc
    repair sky list spare           # copied 27200 bytes, intact, exit 0
    verify sky                      # intact: 100,003 stars, checksum 3eaaa5ee09a5a96f

- **Right answer.** The spare differs from the indexed catalogue in 24 bytes of the last block. So
  `locate` should print `damaged 1572864..1600064`, and `repair` should leave that block and exit with
  1, as they do for star 0. README.md says that a 64-bit check misses about one change in 2^64, and
  rule 6 allows only that chance.
- **What it did.** It put the old star back and said `intact`, and no command shows the loss. README.md
  does advise a new spare after `set-star`, but a stale one is otherwise refused.
- **When.** No star has to be chosen for it. `set-star` left the manifest byte for byte as it was, for
  stars 98304 and 100002, which lie wholly in the last block. For 98303, which doesn't, it changed.
- **A catalogue of one block can be swapped whole.** Run `make a --stars 4095 --seed 1`,
  `make b --stars 4095 --seed 2` and `index a list`. Then `locate b list` prints `intact`, where
  `damaged 0..65536` is right. Change a byte of `a`, and `repair a list b` replaces all of its stars
  with `b`'s and prints `intact`. `locate` is as wrong for a million stars with `--block-size 16777216`.

The tickets fix both file formats, so the cure may need the owner's word.

### For the owner to decide
NOTES.md names each of these gaps. I tried them, and each could hurt a user.
1. **A `repair` during a `set-star` can lose the star while both report success.** I held
   `set-star sky list 0 NEW` at its rename and ran `repair sky list spare`. Both exited with 0. The
   catalogue had the old star and the manifest was of the new one, so a further `repair` failed.
   Should `repair` wait its turn too?
2. **A failed `set-star` can replace the manifest for good.** With a CRC-8 manifest (polynomial 7) and
   a limit on the file's size, 13 of 100 random stars exited with 2 and left the two-block stand-in.
   The message doesn't say so. Running it again succeeded and kept the stand-in, so the user's CRC and
   block size were gone. Should it warn, or refuse?
3. **A star that was changed by hand can't be set.** `set-star` exits with 2 and `index` with 1. With
   no spare and no record of the old bytes, no command gets the catalogue back to intact.
4. **`verify` misses a write through a memory map during its read.** It called a gigabyte intact, and
   the next run called it damaged.
5. **A tear inside a sector can go unnoticed.** By hand, I wrote the first nine bytes of
   `0fa15ae6f36287b227b10101fa20bc4e` over star 0. `repair` and `verify` both said intact. That takes a
   specially chosen star.

### Tried, with nothing found
- `set-star`, `locate` and `repair` against a separate bit-at-a-time model, on 1,500 random catalogues:
  widths from 1 to 64, even and zero polynomials, blocks from 1 to 2^63 - 1, and files and spares that
  were damaged, cut short or extended.
- About 2,000 kills and I/O errors at `set-star`'s writes, syncs and renames. `repair` always gave the
  old catalogue or the new one. Sixty `set-star`s at once left the right manifest.
- Symbolic and hard links, pipes and devices, a catalogue replaced during `set-star`, names that are
  very long or not UTF-8, odd numbers and HEX, and an empty catalogue.
- A catalogue of 4.5 GB, also repaired as one block, and a gigabyte in blocks of 16 with a million
  damaged ranges. Each command took seconds at most.
- A program that imports the package: README.md's first example, and manifests of 32 MiB made whole
  and in pieces of seven bytes, for three CRCs and six block sizes.

I didn't try a real power cut, a failing disk's cache, or files that the user may not write.
