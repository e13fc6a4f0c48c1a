# Notes

## Open questions about the spec
None.

## Rules that must always hold
1. I get the same check as the slow, bit-at-a-time calculation, for any width from 1 to 64, any
   polynomial, either bit order, any starting value and any final mask.
2. However I split my data, even into empty or uneven pieces or among threads, the combined check is
   that of the whole.
3. Combining needs only the checks and a length, and takes time logarithmic in that length.
4. Scanning never allocates, and no data makes it crash or hang.
5. A description that doesn't fit its width is refused, and never cut down to some other check.
6. A gigabyte of catalogue is verified in a few seconds, and a damaged one isn't called intact,
   except by the chance that any check of that width has.
7. However I feed in my data, I get the same manifest and the same report, which covers every block
   that's missing or fails its check, and no other.
8. A manifest's whole checksum is that of the data, and a saved manifest loads back the same.
9. Loading refuses any bytes that saving couldn't have given. It never crashes, or takes memory out
   of proportion to them.
10. A repair never harms a block that was sound, even with a bad spare or a crash midway.
11. Setting a star changes no byte of the catalogue but those of that star and of its checksum.
12. If setting a star is interrupted, `repair` with a copy of the catalogue from before leaves it
    intact, with either the old star or the new one.
13. A manifest from `index` tells any two different catalogues apart, except by the chance that any
    64-bit check has.
14. A repair that leaves any block damaged never makes the file shorter.
15. When `index`, `repair` and `set-star` overlap on one catalogue, the files end as if they had run
    one after another.

## Other rules
- "No allocation while scanning" covers checking bytes and combining checks. A manifest's list of
  checksums grows with its blocks, a program that reads a file needs a buffer for each share, and the
  runtime may allocate for threads.
- "Table-driven" and "eight bytes per step" are the method, which tuning has to keep. Carry-less
  multiplication instructions would be another method, so they aren't used.
- "A few seconds" for a gigabyte holds for any native build of a program that imports the package,
  except a development build that emulates the vector code, as README.md describes.
- Scalar lanes are the default in a caller's plain build, and a release uses the vector lanes wherever
  there are vectors. Machines with AVX2 or better matter most.
- The polynomial may be even or zero. Such a CRC is weak, but it's computed and combined correctly.
- Data and the sizes given to `combine` are in whole bytes.
- `combine` can't tell whether the size that it's given is really the second piece's.
- A block size may be any Int from 1 up, even one larger than the data. Data may have up to 2^56
  bytes, which is Stet's largest size. A longer stream is refused, as is a manifest that records one.
- "Any bytes that saving couldn't have given" includes a block checksum that fits the width, but that
  no block of that size has. One byte has only 256 of CRC-32's checksums, say.
- The demo's `make` replaces an existing file, all at once or not at all. If it's killed, even by
  Ctrl-C, it leaves a hidden partial file, which the next `make` of that name removes.
- The demo's `verify` calls a file that isn't a catalogue damaged, and gives no verdict (exit code 2)
  on one whose size or modification time changes while it's read. It can miss a change during the
  read that alters neither, as one through a memory map may.
- `index` refuses a manifest path that leads to the catalogue by any name or link. Likewise `repair` and
  `set-star` refuse to write to the manifest's own file.
- `index` won't replace a regular file that it may not read, since that could be a catalogue. It looks
  again just before it saves, but can miss a catalogue that takes the manifest's name during the save.
- `index` and `repair` print "blocks" and "bytes" even after a 1.
- `locate` and `repair` work on any regular file, and not just a catalogue.
- `repair` doesn't create a missing file. It needs a file that it may write and a spare that it can
  open, even if nothing is damaged. It exits with 2 if the spare changes while it's read.
- `repair` can miss another program's change that comes during one of its own writes, if that adds no
  damage or surplus. Its answer is still true, since it reads the whole file again at the end.
- When `repair` exits with 2 it prints no count, though it may have copied some blocks.
- "Interrupted" means a kill or a power cut. If the disk itself fails a sync, `repair` or `set-star`
  exits with 2, but the system may keep the unsaved bytes in its cache, where a later `repair` finds
  them sound. That falls under "checking the cached copy is enough".
- "Never harms a block that was sound" means that `repair` never writes to one. If the block size
  isn't a multiple of the disk's sector, a disk that garbles a whole sector in a power cut could still
  harm a neighbouring block.
- `set-star` exits with 2 and changes nothing if the file isn't laid out as a catalogue, hasn't the
  manifest's size, or fails the manifest's check in a block that holds any of the star or the checksum.
  So a star that was changed by hand has to be repaired first. Damage in other blocks isn't looked for,
  and can still be found and repaired afterwards.
- A weak CRC can miss half of a correction, and then `repair` couldn't undo it. There rule 12 is put
  above keeping the manifest's CRC and block size, but only while `set-star` writes. For that time it
  saves a CRC-64/XZ manifest of the old catalogue, with its checksum as one block and all the rest as
  another. An interruption leaves that one, so the manifest has to be made again after the `repair`.
- Rule 12 takes it that a disk only tears a write between sectors, which cuts a star in half at worst.
  If nine or more of its bytes were kept, a star that's chosen to fool CRC-64/XZ could stay part-written.
- `set-star` reads each block that it writes to in full, however large the manifest's blocks are.
- A turn is an flock on the catalogue, so `index`, `repair` and `set-star` exit with 2 on a disk that
  has no such locks. They wait with no time limit and in no set order, and say so on standard error
  after ten seconds. A spare has no part in the turn.
- If `set-star` can't print its line, it exits with 2, though the star is set. The demo's other
  commands may exit with 101 if they can't write their output.
