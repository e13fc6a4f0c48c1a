# Reviews

## 2027-01-07, of commit 8bea2fc
NEW stands for `00112233445566778899aabbccddeeff`. Unless it says otherwise, each case starts from
`make sky --stars 100003 --seed -7`, `index sky list` and `cp sky spare`.

### Bug: `repair` silently undoes a correction, and `locate` calls the wrong stars intact
    set-star sky list 100002 NEW    # set star 100002, checksum ec075e4555a17f36
    locate spare list               # intact
    printf X | dd of=sky bs=1 seek=1580000 conv=notrunc
    repair sky list spare           # copied 27200 bytes, intact, exit 0
    verify sky                      # intact: 100,003 stars, checksum 3eaaa5ee09a5a96f

- **Right answer.** The spare differs from the indexed catalogue in 24 bytes of the last block. So
  `locate` should print `damaged 1572864..1600064`, and `repair` should leave that block and exit with
  1, as they do for star 0. README.md says that a 64-bit check misses about one change in 2^64, and
  rule 6 allows only that chance.
- **What it did.** It put the old star back and said `intact`, and no command shows the loss. README.md
  does advise a new spare after `set-star`, but a stale one is otherwise refused.
- **When.** No star has to be chosen for it. `set-star` left the manifest byte for byte as it was, for
  stars 98304 and 100002, which lie wholly in the last block. For 98303, which doesn't, it changed.
- **A catalogue of one block can be swapped whole.** Run `make a --stars 4095 --seed 1`,
  `make b --stars 4095 --seed 2` and `index a list`. Then `locate b list` prints `intact`, where
  `damaged 0..65536` is right. Change a byte of `a`, and `repair a list b` replaces all of its stars
  with `b`'s and prints `intact`. `locate` is as wrong for a million stars with `--block-size 16777216`.

The tickets fix both file formats, so the cure may need the owner's word.

### For the owner to decide
NOTES.md names each of these gaps. I tried them, and each could hurt a user.
1. **A `repair` during a `set-star` can lose the star while both report success.** I held
   `set-star sky list 0 NEW` at its rename and ran `repair sky list spare`. Both exited with 0. The
   catalogue had the old star and the manifest was of the new one, so a further `repair` failed.
   Should `repair` wait its turn too?
2. **A failed `set-star` can replace the manifest for good.** With a CRC-8 manifest (polynomial 7) and
   a limit on the file's size, 13 of 100 random stars exited with 2 and left the two-block stand-in.
   The message doesn't say so. Running it again succeeded and kept the stand-in, so the user's CRC and
   block size were gone. Should it warn, or refuse?
3. **A star that was changed by hand can't be set.** `set-star` exits with 2 and `index` with 1. With
   no spare and no record of the old bytes, no command gets the catalogue back to intact.
4. **`verify` misses a write through a memory map during its read.** It called a gigabyte intact, and
   the next run called it damaged.
5. **A tear inside a sector can go unnoticed.** By hand, I wrote the first nine bytes of
   `0fa15ae6f36287b227b10101fa20bc4e` over star 0. `repair` and `verify` both said intact. That takes a
   specially chosen star.

### Tried, with nothing found
- `set-star`, `locate` and `repair` against a separate bit-at-a-time model, on 1,500 random catalogues:
  widths from 1 to 64, even and zero polynomials, blocks from 1 to 2^63 - 1, and files and spares that
  were damaged, cut short or extended.
- About 2,000 kills and I/O errors at `set-star`'s writes, syncs and renames. `repair` always gave the
  old catalogue or the new one. Sixty `set-star`s at once left the right manifest.
- Symbolic and hard links, pipes and devices, a catalogue replaced during `set-star`, names that are
  very long or not UTF-8, odd numbers and HEX, and an empty catalogue.
- A catalogue of 4.5 GB, also repaired as one block, and a gigabyte in blocks of 16 with a million
  damaged ranges. Each command took seconds at most.
- A program that imports the package: README.md's first example, and manifests of 32 MiB made whole
  and in pieces of seven bytes, for three CRCs and six block sizes.

I didn't try a real power cut, a failing disk's cache, or files that the user may not write.

## 2027-01-07, second review, of commit b381437
This one looked where the first didn't, and found no new bug. Its cases start as the first one's do.

The first review's bug is still there, and it reaches the default gigabyte too. Changing only the last
eight bytes of star 67108863 left the manifest as it was, and `locate` called the old copy intact.

### For the owner to decide
No rule plainly forbids these, but I saw each, and each could hurt a user. The worst is first.
1. **`set-star` and `repair` report success on a catalogue that was moved aside.** I made
   `set-star sky list 0 NEW` wait, by holding `flock sky`, and ran `mv sky sky.bak; cp sky.bak sky`.
   It printed its line and exited with 0, but the new star went into `sky.bak`. `sky` had the old star,
   `list` was of the new one, and `repair sky list spare` couldn't mend that. Likewise `repair` printed
   `intact` though a damaged file had taken the name `sky`. If the old file is replaced outright,
   `set-star` exits with 2. Should both do that whenever the name has come to mean another file?
2. **`repair` with the wrong manifest cuts down a sound catalogue, and doesn't say so.** After
   `make tiny --stars 3` and `index tiny tiny-list`, `repair sky tiny-list spare` printed
   `copied 0 bytes` and `damaged 0..64`, and exited with 1. `sky` had gone from 1600064 bytes to 64.
   The ticket does say to cut off any surplus. Should it, when no block of either file matches?
3. **`index sky spare` replaces the spare catalogue with a 280-byte manifest,** and exits with 0.
   Should it refuse to save over any catalogue, as it does over the one that it's reading?
4. **With the stand-in manifest, one bad byte anywhere in the spare defeats `repair`.** This adds to the
   first review's gap 2. I gave `sky` a CRC-8 manifest (polynomial 7, default blocks), set star 0 to
   31 zeros and a 1, and killed that at its third sync. With the spare damaged at byte 500000, `repair`
   put back only the old checksum and printed `damaged 0..1600056`. `verify` had called `sky` intact,
   and now called it damaged. The same spare mended it with the manifest that `set-star` had replaced.
5. **`set-star` can say "access is denied" after it has changed the catalogue.** That happens if the
   manifest is writable, but is someone else's and in a sticky folder such as /tmp. It exits with 2,
   `locate` then reports damage, and a retry is refused. `repair` does undo it. The other refusals of
   access that I tried changed nothing. Should the message say that a repair is needed?
6. **`index sky /dev/stdout > list` exits with 0, but `locate` refuses that manifest,** since the line
   `indexed 25 blocks` is on its end. A user might only learn that when it's needed.

### Tried, with nothing found
- A program that imports the package, against a separate bit-at-a-time model, for every width and all
  four pairs of reflections. It covered checksums around the lanes' edges, `combine` with sizes around
  2^32, 2^53 and 2^56, and manifests with blocks from 1 to 2^63 - 1. I ran it natively, as JavaScript
  and as Wasm, each as a development build and a release, with and without `always_use_vectors`.
- The same program's x86 vector code for AVX2 and for processors without it, by forcing the choice in a
  copy of the binary.
- Manifests of 256 MiB with seven block sizes and four CRCs, two with an even or zero polynomial. Also
  20 million pieces of one byte, parallel calls from 64 parallel jobs, and a caller's own `stet test`.
  No step took over three seconds.
- A gigabyte with six block sizes, from 64 bytes to 512 MiB. Memory was about what README.md says.
- Catalogues, manifests, spares and folders that may not be written or read, with root's right to
  override file modes dropped.
- SIGINT, SIGTERM and SIGHUP at `set-star`'s writes, syncs and rename. `repair` always gave the old
  catalogue or the new one.
- Closed standard streams, too few file descriptors, a small stack, `-` and /dev/fd as files,
  modification times far from now, and `make` with 2^56 stars under a limit on the file's size.

I didn't try arm64, a real power cut or a failing disk's cache.
