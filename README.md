# any_crc
Minutes before the doors open, a planetarium needs to know that its star catalogues have survived on
disk. This project has two parts that do that job.

- **The package** is for programs to import. It computes a cyclic redundancy check (CRC) of any width
  from 1 to 64 bits, with any polynomial, bit order, starting value and final mask. Checksums of
  neighbouring pieces can be combined, so threads can each take a share. It also makes *manifests*,
  which keep a checksum for each block of the data, and so can say where the damage is.
- **The demo** is the planetarium's command, `catalogue`. It verifies a gigabyte of made-up stars in
  well under a second, finds any damage, and repairs it from a spare copy.

A CRC only guards against accidents. Read [Known limits](#known-limits) before you rely on one.

## Checking a catalogue
Run these from this folder. They need about 2 GB of disk, and the comments show what they print.

```sh
stet build src/catalogue/main.stet -o tmp/catalogue
tmp/catalogue make tmp/sky              # saved 67,108,864 stars, checksum ef17759467dd9b3d
tmp/catalogue verify tmp/sky            # intact: 67,108,864 stars, checksum ef17759467dd9b3d

# While the catalogue is sound, save its manifest and a spare copy.
tmp/catalogue index tmp/sky tmp/list    # indexed 16385 blocks
cp tmp/sky tmp/spare

# Now damage it, find the damage and repair it.
dd if=/dev/zero of=tmp/sky bs=4096 seek=99 count=1 conv=notrunc 2> /dev/null
tmp/catalogue locate tmp/sky tmp/list             # damaged 393216..458752
tmp/catalogue repair tmp/sky tmp/list tmp/spare   # copied 65536 bytes
                                                  # intact
```

A command exits with 0 if all is well, and with 1 if it reports damage. It exits with 2, and says why,
if it refuses an operand, can't read or write a file, or sees something else change one meanwhile.

- `make FILE [--stars N] [--seed N]` saves a catalogue of made-up stars, all at once or not at all.
- `verify FILE` checks the catalogue against the checksum at its end.
- `index FILE MANIFEST [--block-size N]` saves a CRC-64/NVME manifest, all at once or not at all.
  Blocks have 65536 bytes by default. For a damaged catalogue, it answers as `verify` does and saves
  nothing. It won't save over a file that begins as a catalogue does.
- `locate FILE MANIFEST` prints `intact`, or else `damaged START..END` for each damaged range, and
  then `surplus N` if the file is too long. It takes any regular file, and a manifest of any CRC.
- `repair FILE MANIFEST SPARE` mends any such file in place. It reads only the damaged blocks from the
  spare, and copies those that are whole and match the manifest. It cuts off surplus only if no block
  is left damaged. Once that's on disk, it prints `copied N bytes` and answers as `locate` would. If
  it's interrupted, run it again.
- `set-star FILE MANIFEST NUMBER HEX` corrects one star in place. Stars are numbered from 0, and HEX
  is 32 hex digits in the file's order. It updates the catalogue's checksum and the manifest, which
  keeps its CRC and block size. Once that's on disk, it prints `set star NUMBER, checksum CHECKSUM`,
  and you should make a new spare. If it's interrupted or a write fails, run `repair` with the old
  spare, which leaves the catalogue intact with the old star or the new one.

`index`, `repair` and `set-star` take turns on a catalogue, so the files end as if they had run one
after another. Each exits with 2 if FILE has come to mean another file, or none, before it answers.

**If you have a CRC-64/XZ manifest from an earlier `index`, index the catalogue again.** Such a
manifest still works, and `set-star` keeps its CRC. But that's also the CRC of the catalogue's own
checksum, so it can't tell two sound catalogues of one size apart if their stars differ only in the
last block. It misses a star that's set there, and all of the stars if there's only one block.
`locate` then calls the wrong catalogue intact, and `repair` copies from an old spare.

## Using the package
Add it to your program with `stet add PATH/TO/THIS/FOLDER stars/any_crc`.

```stet
import stars/any_crc { Crc, Manifest, Model }

const gzip = Crc.new(any_crc.crc_32)  // The tables are built with the program.

fn main() {
  Console.print(gzip.checksum("123456789").hex(8))  // cbf43926

  // Any other CRC is described by its six published parameters. This is CRC-5/USB.
  usb = Crc.new(Model {
    width: 5,
    polynomial: 0x05,
    initial: 0x1f,
    reflect_input: true,
    reflect_output: true,
    final_mask: 0x1f,
  })

  // Each of these gives the checksum of "123456789".
  first = usb.checksum("1234")
  Console.print(usb.update(first, "56789").hex(2))  // 19
  Console.print(usb.combine(first, usb.checksum("56789"), 5).hex(2))  // 19
  Console.print(usb.parallel_checksum("123456789").hex(2))  // 19

  // A manifest says which of its blocks, here of four bytes, are damaged.
  saved = Manifest.of(gzip, 4, "123456789").save()
  report = Manifest.load(saved).compare("1234X6789AB")
  for range in report.damaged { Console.print("{range.start}..{range.end}") }  // 4..8
  Console.print("{report.surplus}")  // 2
}
```

Write the polynomial without its top term, and never reflect it or the initial value, as in the
usual lists of CRCs. `crc_32`, `crc_32c` and `crc_64_xz` are ready-made models.

| Call | What it does |
|-|-|
| `Crc.new(model)` | Builds 51 KB of tables. It fails with `InvalidModel` if the width isn't from 1 to 64, or a number doesn't fit the width. |
| `checksum(bytes)`, `parallel_checksum(bytes)` | Return the CRC, as a `u64`. The second uses all cores for large input. |
| `update(earlier, bytes)` | Extends a checksum with more bytes. Start a stream from `checksum([])`, and not from 0. |
| `combine(first, second, second_size)` | Returns the checksum of two neighbouring pieces, in time logarithmic in the second one's size in bytes. |
| `is_in_range(number)` | Says whether a number fits the width. `update` and `combine` panic on one that doesn't, so ask this of a checksum from outside. |
| `Manifest.of(crc, block_size, bytes)` | Makes a manifest on all cores. A block may have any size from 1 up. The last may be short, and empty data has none. |
| `Indexer.new(crc, block_size)`, `add(piece)`, `finish()` | Make the same manifest from successive pieces. |
| `compare(bytes)` | Returns a `Report` of how the bytes differ from the manifest, using all cores. |
| `Comparer.new(manifest)`, `add(piece)`, `report()` | Give the same report from successive pieces, which aren't kept. |
| `save()`, `Manifest.load(bytes)` | Turn a manifest into bytes, and back. Loading refuses any that saving couldn't have given. |
| `whole_checksum()` | Returns the checksum of all the manifest's data, without the data. |
| `block(k)`, `crc()` | Return block k's range, and the manifest's `Crc`. `block` panics if there's no such block. |
| `Manifest.from_checksums(model, block_size, data_size, checksums)`, `compare_checksums(found, size)` | Make a manifest or a report, if you divide the scanning yourself, as the demo does. |

A manifest's refusals are `ManifestError`s, which say why. A report has the `damaged` ranges of bytes,
in order and with touching ones joined. A range includes its `start`, but not its `end`. A block is
damaged if its checksum differs or any of it is missing. `surplus` counts the bytes past the recorded
size, which damage no block, and `is_intact()` means no range and no surplus.

A saved manifest is the bytes `CRCLIST1`, and then these as eight-byte little-endian numbers: width,
polynomial, starting value, input reflected, output reflected (each 0 or 1), final mask, block size,
data size, each block's checksum, and the CRC-64/XZ of everything before it.

## Speed
With a gigabyte in the system's cache, `verify` takes 0.07 s, `index` 0.2 s, `locate` 0.1 s, and
`repair` from 0.25 s for one block to 1.5 s for all. Each needs about 5 MB, and `set-star` reads at
most 200 KB. With smaller or larger blocks, allow 24 bytes for each, and one whole block in `repair`.

These are the package's milliseconds for a gigabyte in memory, from bench/load.stet on four cores of
a Xeon with AVX-512, and in brackets with AVX2. The polynomial and the bit order make no difference.
bench/sizes.stet times small calls.

| Check | One core | All cores |
|-|-|-|
| CRC-64/XZ | 117 (248) | 29 (62) |
| CRC-32 | 80 (150) | 20 (38) |
| CRC-7/MMC | 57 (97) | 15 (25) |

Those times need the vector code, which Stet only offers to an imported package in a release. Your
first release spends about 20 seconds proving that it agrees with the scalar code. For a gigabyte of
CRC-64/XZ on one core, a release takes about 0.2 s, or 3.3 s on an x86 without AVX2. `stet build` takes
0.5 s, `stet run` 2 s, Wasm about 1 s, and JavaScript 6 to 9 s.

To use vectors in a `stet build`, pass `always_use_vectors: true` to `Crc.new`, or to a manifest's
`compare`, `Comparer.new` or `crc`. A development build then emulates them, and takes about 40 s. So
does one inside this project, such as the demo under `stet run`.

## Known limits
**Any CRC or manifest**
- Anyone can forge a CRC. One of `w` bits misses about one in 2^`w` of random changes, and a poor
  polynomial misses more. So "intact" doesn't prove that the bytes are the same.
- If your data holds a CRC of itself, give its manifest a polynomial that shares no factor with that
  one. With the same CRC, a block that holds both a change and the updated checksum always passes.
- Data comes in whole bytes, and may have up to 2^56 of them. `combine` can't tell whether the size
  that it's given is really the second piece's.

**Making, verifying and indexing**
- A `make` that's killed, even by Ctrl-C, leaves a hidden partial file until the next `make` of that
  name.
- Every command checks what the system returns, which may be its cached copy and not the disk's.
- A change during a read is noticed by the file's size and modification time. So `verify` can miss one
  that alters neither, such as a write through a memory map.
- `index FILE /dev/stdout` puts its own line on the manifest's end, so that manifest is refused.
- `index` can miss a catalogue that takes the manifest's name during the save, and replace it.

**Repairing**
- `repair` can't tell whose manifest it has been given. If the manifest and the spare are both another
  catalogue's, the file becomes that catalogue.
- It can miss another program's change that comes during one of its own writes, if that adds no damage
  or surplus. Its answer is still true, since it reads the whole file again at the end.
- It never writes to a sound block. But if the block size isn't a multiple of the disk's sector, a disk
  that garbles a whole sector in a power cut could still harm one.
- If the disk fails a sync, `repair` or `set-star` exits with 2. But the system may keep the unsaved
  bytes in its cache, where a later `repair` finds them sound.

**Setting a star**
- `set-star` refuses a star that was changed by hand, and `index` refuses that catalogue. Repair it
  first, which needs a spare.
- If the manifest's CRC is too weak to notice part of the change, `set-star` replaces it for a moment
  with a *stand-in* of two blocks. One that's interrupted, or that merely fails, can leave the
  stand-in, and doesn't say so. `repair` then needs memory for the whole catalogue, and one bad byte
  almost anywhere in the spare can defeat it. Make your own manifest again afterwards.
- It can say "access is denied" after it has changed the catalogue, if the manifest is someone else's
  in a sticky folder. `repair` undoes that.
- Undoing it relies on a disk tearing a write only between sectors. A tear inside a sector could keep
  nine or more bytes of a star that's chosen to fool CRC-64/XZ, and `repair` and `verify` would both
  call that intact.

**Moving files while a command runs**
- If the catalogue is moved after a command's turn has begun, it may have been written to, and the
  manifest replaced, as after an interruption.
- A command looks at the name last thing before it answers. It misses a move just after that, or one
  that's undone between two looks. It doesn't watch the manifest's name or the spare's.

## What's proved
These hold for every model that `Crc.new` accepts, and for data of any length. The proofs are about
the source, so they trust the compiler for the vector instructions and the runtime for the threads.
- `Crc.new` accepts a model exactly when its width is from 1 to 64 and its numbers fit that width.
- `checksum` equals the bit-at-a-time calculation in definition.stet, and fits the width. That covers
  building the tables, and both the scalar and the vector code.
- Given the true checksums of the pieces and the second one's true size, `update` and `combine` give
  the checksum of the whole, even if a piece is empty. `parallel_checksum` gives it too.
- If you overwrite some bytes, you can work out the new checksum without reading the rest of the data.
  `replacing_gives_the_whole`, in any_crc.stet, gives the formula.
- `combine` scans nothing, and multiplies at most once for every five bits of the size.
- If the polynomial is odd, damage within a run of bytes that's no wider than the CRC always changes
  the checksum. For CRC-32, that's any four bytes in a row. It says nothing of widths under 8, or of
  bytes that are added or lost.
- `checksum`, `update`, `combine` and `parallel_checksum` always finish. The package never panics,
  apart from testing on each call that a checksum passed to `update` or `combine` is in range, and
  that a manifest has the `block` that's asked for.
- `checksum`, `update`, `combine` and `Comparer.add` never allocate, and nor do the scans inside
  `parallel_checksum` and `Indexer.add`. Handing shares to threads may. The compiler checks this for
  this project's native code, and not again in your program or for JavaScript.
- `Manifest.of` and an `Indexer` accept exactly the block sizes from 1 up. They give the same manifest
  however the data is cut, and it has the bit-at-a-time checksum of each block. Its `whole_checksum`
  is that of the data.
- `compare` and a `Comparer` give the same report however the data is cut. It covers each block that's
  missing a byte or has another checksum, and no other, in ranges that are in order and don't touch.
  Its surplus is right too.
- A manifest is saved in the format above, and loads back the same. Any bytes that load are exactly
  what the loaded manifest saves as. Loading always finishes.

Of the demo, only these are proved:
- `repair` writes only inside ranges that its comparison reported as damaged. It only resizes to the
  size that the manifest records, once its writes are synced and a comparison since the last of them
  has reported no damaged block. That it compares correctly and writes the right bytes is only tested.
- `set-star` writes nothing in place but the given star, at its position, and the file's last eight
  bytes. It also saves a whole file, and that this is always the manifest is only tested.
- Given the true old checksum and old bytes, `set-star`'s calculation gives the true new checksum.
  Storing that, and updating each block's checksum in the manifest, are only tested.

## What's only tested
Of the package, these are tested but not proved:
- definition.stet is what other people mean by a CRC. The package gives 31 published checksums, and
  agrees with a second calculation, tests/reference.stet, for every width and bit order.
- The real vector instructions, with and without AVX-512, give the right checksums for every width and
  bit order. So do real threads on a gigabyte, and they get some of the work. On a recent x86, nothing
  tries the code for arm64, Wasm or processors without AVX2.
- Combining is quick for sizes up to 2^56. An importer's development build, plain build and release
  each verify a gigabyte within ten seconds, even on one core. Nothing times JavaScript.
- `update`, `combine` and `block` do panic on an argument that's out of range. A program with
  `must not panic` can still be released if it passes back the checksums that it was given.
- Loading refuses every checksum that no block of its size could have, gives the right reason for each
  refusal, and takes no memory for a size that the header merely states.

So is the rest of the demo, including that it reads, writes and syncs the right files:
- `verify` and `locate` find flipped bits and files that were cut short or extended. They give no wrong
  verdict on a failing disk, and none on a file that grows while it's read. With `index`, they take
  under ten seconds for a gigabyte. Their memory and use of all cores were only measured by hand.
- A crash in `make` or `index` leaves the old file or the new one. `index` doesn't save over a
  catalogue, and its manifest tells generated catalogues apart in just the blocks where they differ.
- `repair` agrees with a plain version that knows the original. With a bad spare, and a kill, a power
  cut or a disk fault, it harms no sound block, shortens no file that it leaves damaged, and the next
  run finishes.
- `set-star` gives the files that going through all of the data would, and hides no damage. After a
  kill, a power cut, a disk fault or a limit on the file's size, `repair` gives the old catalogue or
  the new one, even for a star that's chosen to fool the manifest's CRC-32.
- Once `repair` has said `intact` or `set-star` has answered, a power cut undoes nothing, unless an
  earlier sync failed.
- Any two of `index`, `repair` and `set-star` end as if they had run one after the other, wherever they
  overlap. Each exits with 2 if the catalogue is moved aside between any two of its file operations.

## Changing it
The package starts at any_crc.stet, and the demo at src/catalogue/main.stet, whose header says where
each command is. NOTES.md has the rules that a change has to keep, and .ci/run checks them.
