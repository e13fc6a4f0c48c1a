# Notes

## Open questions about the spec
None.

## Rules that must always hold
README.md's known limits say where these stop.
1. I get the same check as the slow, bit-at-a-time calculation, for any width from 1 to 64, any
   polynomial (even or zero included), either bit order, any starting value and any final mask. A
   description that doesn't fit its width is refused, and never cut down to some other check.
2. However I split my data, even into empty or uneven pieces or among threads, I get the same check,
   the same manifest and the same report. A manifest's whole checksum is that of the data, and a
   report covers every block that's missing or fails its check, and no other.
3. Combining needs only the checks and a length, and takes time logarithmic in that length.
4. Checking bytes and combining checks never allocate, and no data makes them crash or hang. A
   manifest's list of checksums, a buffer for reading a file and the runtime's threads don't count.
5. A gigabyte of catalogue is verified in a few seconds, by any native build of a program that imports
   the package, except a development build that emulates the vector code.
6. A damaged catalogue isn't called intact, and a manifest from `index` tells any two catalogues apart,
   except by the chance that any check of that width has.
7. A saved manifest loads back the same. Loading refuses any bytes that saving couldn't have given,
   such as a checksum that no block of its size has. It never crashes, or takes memory out of
   proportion to the bytes.
8. A repair never writes to a block that was sound, even with a bad spare or a crash midway. One that
   leaves any block damaged never makes the file shorter.
9. Setting a star changes no byte of the catalogue but those of that star and of its checksum.
10. If setting a star is interrupted by a kill or a power cut, `repair` with a copy of the catalogue
    from before leaves it intact, with either the old star or the new one. While `set-star` writes,
    this comes before keeping the manifest's CRC and block size.
11. When `index`, `repair` and `set-star` overlap on one catalogue, the files end as if they had run
    one after another.

## Other rules
The package
- "Table-driven" and "eight bytes per step" are the method, which tuning has to keep, so carry-less
  multiplication instructions aren't used. Machines with AVX2 or better matter most.
- A stream of over 2^56 bytes is refused, as is a manifest that records one.

Each command
- `make` replaces an existing file, and `verify` calls a file that isn't a catalogue damaged.
- `index` only has to be allowed to read the catalogue. It won't replace a regular file that it may not
  read, since that could be a catalogue. Its refusal to save over a catalogue, even a damaged one or
  through a link, comes before any verdict on FILE.
- `repair` doesn't create a missing file. It needs a file that it may write and a spare that it can
  open, even if nothing is damaged. A gap before a block that it copies holds zeros.
- `repair` exits with 2 if the spare changes while it's read. Whenever it exits with 2 it prints no
  count, though it may have copied some blocks.
- `set-star` exits with 2 and changes nothing if NUMBER or HEX is wrong, or if the file isn't laid out
  as a catalogue, hasn't the manifest's size, or fails the manifest's check in a block that holds any
  of the star or the checksum. It reads those blocks in full, however large. Damage elsewhere isn't
  looked for, and can still be found and repaired afterwards.
- `index` and `repair` print "blocks" and "bytes" even after a 1.
- If `set-star` can't print its line, it exits with 2, though the star is set. The other commands may
  exit with 101 if they can't write their output.

Turns
- A turn is an flock on the catalogue, so `index`, `repair` and `set-star` exit with 2 on a disk that
  has no such locks. Two runs of `index` may share one. A spare has no part in it, and `make`, `verify`
  and `locate` don't wait.
- Commands wait with no time limit and in no set order, and say so on standard error after ten seconds.
  One that's killed holds up no other.
- Each works from the files as they are when its turn comes. It changes nothing if the catalogue was
  moved while it waited, or if the manifest's path leads to the catalogue by any name or link.
