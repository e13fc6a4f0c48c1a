# Notes

## Open questions about the spec
- "At least sixty-four" bits is taken as 1 to 64. A wider check, such as CRC-82/DARC, is refused.
- "No allocation while scanning" is taken to cover checking bytes and combining checks. A program
  that reads a file still needs a buffer for each share, and the runtime may allocate for threads.
- "Table-driven" and "eight bytes per step" are taken as the method, which tuning has to keep. Long
  input is scanned in many lanes at once, and each lane takes eight bytes per step from tables.
  Carry-less multiplication instructions would be another method, so they aren't used.
- "A few seconds" for a gigabyte is taken to hold for any native build of a program that imports
  the package, even under `stet run`. It doesn't where a development build emulates the vector code:
  if the caller asks for `always_use_vectors`, or inside this project, such as for the demo, where
  `has_vectors()` is true just as in an optimized build.
- A caller's plain `stet build` looks just like `stet run` to a package, so the two have to scan the
  same way. Both get the scalar lanes, which keeps the rule above but makes that plain build about
  three times slower than its release. `always_use_vectors` makes the other choice. Is that the
  right default?
- A release uses the vector lanes wherever there are vectors. With those of only 16 bytes, as in Wasm
  or on x86 without AVX2, a wide CRC is slower that way than in the scalar lanes. Using them only
  where `has_avx512()` is true would mend that, and this project's development builds too, but would
  make a machine with just AVX2 two to four times slower. Which machines matter most?
- "Survived on disk" is taken to mean what the system returns when the file is read. If it has the
  file cached, the demo's `verify` checks that copy, and not the disk's. Should it bypass the cache?

## Rules that must always hold
1. I get the same check as the slow, bit-at-a-time calculation, for any width from 1 to 64, any
   polynomial, either bit order, any starting value and any final mask.
2. However I split my data, even into empty or uneven pieces or among threads, the combined check is
   that of the whole.
3. Combining needs only the checks and a length, and takes time logarithmic in that length.
4. Scanning never allocates, and no data makes it crash or hang.
5. A description that doesn't fit its width is refused, and never cut down to some other check.
6. A gigabyte of catalogue is verified in a few seconds, and a damaged one isn't called intact,
   except by the chance that any check of that width has.

## Other rules
- The polynomial may be even or zero. Such a CRC is weak, but it's computed and combined correctly.
- Data and the sizes given to `combine` are in whole bytes.
- `combine` can't tell whether the size that it's given is really the second piece's.
- The demo's `make` replaces an existing file, all at once or not at all. If it's killed, even by
  Ctrl-C, it leaves a hidden partial file, which the next `make` of that name removes.
- The demo's `verify` calls a file that isn't a catalogue damaged, and gives no verdict (exit code 2)
  on one whose size or modification time changes while it's read. It can miss a change during the
  read that alters neither, as one through a memory map may.
- The demo may exit with 101 if it can't write its output.
