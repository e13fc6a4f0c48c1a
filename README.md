# any_crc
A cyclic redundancy check (CRC) of any width from 1 to 64 bits, with any polynomial, bit order,
starting value and final mask. It builds its lookup tables once and takes eight bytes per step, in
up to 64 lanes at once. Checksums of neighbouring pieces can be combined, so threads can each take a
share. A manifest keeps a checksum for each block, so it can say where the damage is.

A CRC only guards against accidents, since anyone can forge one. A check of `w` bits misses about
one in 2^`w` of random changes, and a poor polynomial misses more.

## Using it
Add it to your program with `stet add PATH/TO/THIS/FOLDER stars/any_crc`.

```stet
import stars/any_crc { Crc, Model }

const gzip = Crc.new(any_crc.crc_32)  // The tables are built with the program.

fn main() {
  Console.print(gzip.checksum("123456789").hex(8))  // cbf43926

  // Any other CRC is described by its six published parameters. This is CRC-5/USB.
  usb = Crc.new(Model {
    width: 5,
    polynomial: 0x05,
    initial: 0x1f,
    reflect_input: true,
    reflect_output: true,
    final_mask: 0x1f,
  })

  // Each of these gives the checksum of "123456789", which is 19.
  first = usb.checksum("1234")
  Console.print(usb.update(first, "56789").hex(2))
  Console.print(usb.combine(first, usb.checksum("56789"), 5).hex(2))
  Console.print(usb.parallel_checksum("123456789").hex(2))
}
```

| Call | What it does |
|-|-|
| `Crc.new(model)` | Builds 51 KB of tables, in about 20 microseconds. It fails with `InvalidModel` if the width isn't from 1 to 64, or a number doesn't fit the width. `crc_32`, `crc_32c` and `crc_64_xz` are ready-made models. |
| `checksum(bytes)` | Returns the CRC, as a `u64`. |
| `update(earlier, bytes)` | Extends a checksum with more bytes. Start a stream from `checksum([])`, and not from 0. |
| `combine(first, second, second_size)` | Returns the checksum of two neighbouring pieces, in time logarithmic in the second one's size in bytes. |
| `parallel_checksum(bytes)` | Returns the same as `checksum`, using all cores for large input. |
| `is_in_range(number)` | Says whether a number fits the width. `update` and `combine` panic on one that doesn't, so ask this of a checksum that you've read from outside. |

Write the polynomial without its top term, and never reflect it or the initial value, as in the
usual lists of CRCs.

## Manifests
A manifest has a CRC's `model`, a `block_size` in bytes, the `data_size` and each block's checksum,
in `checksums`. The last block may be short, and empty data has none.

```stet
import stars/any_crc { Comparer, Crc, Manifest }

fn main() {
  saved = Manifest.of(Crc.new(any_crc.crc_32), 4, "123456789").save()
  manifest = Manifest.load(saved)
  Console.print(manifest.whole_checksum().hex(8))  // cbf43926

  report = manifest.compare("1234X6789AB")
  for range in report.damaged { Console.print("{range.start}..{range.end}") }  // 4..8
  Console.print("{report.surplus}")  // 2

  // Data can also arrive in pieces of any sizes, which aren't kept.
  var comparer = Comparer.new(manifest)
  for piece in ["1", "234567", "89"] { comparer.add(piece) }
  Console.print("{comparer.report().is_intact()}")  // true
}
```

| Call | What it does |
|-|-|
| `Manifest.of(crc, block_size, bytes)` | Makes a manifest on all cores. It refuses a block size under 1. |
| `Indexer.new(crc, block_size)`, `add(piece)`, `finish()` | Makes the same manifest from successive pieces. |
| `whole_checksum()` | Returns the checksum of all the data, without the data. |
| `compare(bytes)` | Returns a `Report`, using all cores. |
| `Comparer.new(manifest)`, `add(piece)`, `report()` | Gives the same report from successive pieces. |
| `save()`, `Manifest.load(bytes)` | Turn a manifest into bytes, and back. Loading refuses any that saving couldn't have given. |
| `Manifest.from_checksums(model, block_size, data_size, checksums)`, `compare_checksums(found, size)` | Make a manifest or a report, if you divide the scanning yourself, as the demo does for a file. |
| `block(k)`, `crc()` | Return block k's range, and the manifest's `Crc`. `block` panics if there's no such block. |

Each refusal is a `ManifestError`, which says why. A report has the `damaged` ranges of bytes, in
order and with touching ones joined. A range includes its `start`, but not its `end`. A block is
damaged if its checksum differs or any of it is missing. `surplus` counts the bytes past the recorded
size, which damage no block, and `is_intact()` means no range and no surplus.

A manifest doesn't remember `always_use_vectors` (see Speed), so `compare`, `Comparer.new` and `crc`
take that option too.

A saved manifest is the bytes `CRCLIST1`, and then these as eight-byte little-endian numbers: width,
polynomial, starting value, input reflected, output reflected (each 0 or 1), final mask, block size,
data size, each block's checksum, and the CRC-64/XZ of everything before it.

## The demo
src/catalogue saves a gigabyte of made-up stars, and verifies the file with a share on each core.

    stet build src/catalogue/main.stet -o tmp/catalogue
    tmp/catalogue make tmp/sky      # --stars N and --seed N make other catalogues
    tmp/catalogue verify tmp/sky    # intact: 67,108,864 stars, checksum ef17759467dd9b3d
    cp tmp/sky tmp/spare
    tmp/catalogue index tmp/sky tmp/list              # indexed 16385 blocks
    dd if=/dev/zero of=tmp/sky bs=4096 seek=99 count=1 conv=notrunc
    tmp/catalogue locate tmp/sky tmp/list             # damaged 393216..458752
    tmp/catalogue repair tmp/sky tmp/list tmp/spare   # copied 65536 bytes, and then intact
    tmp/catalogue set-star tmp/sky tmp/list 33554432 00112233445566778899aabbccddeeff

`verify` exits with 0 if the file is intact, 1 if it's damaged, and 2 if it can't be read. With the
file cached, it takes 0.07 s and 3.5 MB of memory, or 0.27 s on one core.

- `index FILE MANIFEST [--block-size N]` saves a CRC-64/NVME manifest of the whole file, all at once or
  not at all. Blocks have 65536 bytes by default. For a damaged catalogue, it answers as `verify` does
  and saves nothing. It won't save over any regular file that begins as a catalogue does, even a damaged
  one, by any name or link. It then exits with 2, before any verdict on FILE.
- `locate FILE MANIFEST` takes a manifest of any CRC. It prints `intact` and exits with 0, or prints
  `damaged START..END` for each range, then `surplus N` if there's any, and exits with 1.
- `repair FILE MANIFEST SPARE` mends the file in place. It reads only the damaged blocks from the
  spare, and copies those that are whole and match the manifest. A gap before a copied block holds
  zeros. Once that's on disk, it prints `copied N bytes` and answers as `locate` would. If it's
  interrupted, run it again.
  - It cuts off surplus only if it leaves no block damaged. Otherwise the surplus stays, and is
    reported as `locate` reports it.
  - It can't tell whose manifest it has been given. If the manifest and the spare are both another
    catalogue's, the file becomes that catalogue.
- `set-star FILE MANIFEST NUMBER HEX` corrects one star in place. Stars are numbered from 0, and HEX is
  32 hex digits in the file's order. It updates the catalogue's checksum and the manifest, which keeps
  its CRC and block size. Once that's on disk, it prints `set star NUMBER, checksum CHECKSUM`.
  - It reads only the signature and the blocks that it writes to. If those are damaged, or the number
    or HEX is wrong, it exits with 2 and changes nothing.
  - If it's interrupted or a write fails, `repair` with a copy from before leaves the catalogue intact,
    with the old star or the new one. That relies on a disk tearing a write only between sectors (see
    NOTES.md). Once it has succeeded, make a new spare.
  - If the manifest's CRC is too weak to notice part of the change, an interruption can leave a
    CRC-64/XZ manifest of two blocks in its place, so that `repair` still works. That repair needs
    memory for the whole catalogue. Make your own manifest again afterwards.

`index`, `repair` and `set-star` take turns on a catalogue, so the files end as if they had run one
after another. Each works from the files as they are when its turn comes, and one that's killed holds
up no other. `index` only has to be allowed to read the catalogue. Two runs of `index` may share a turn,
since neither changes the catalogue. `verify`, `locate` and `make` don't wait.

If FILE has come to mean another file, or none, by the time that one of those three would answer, it
exits with 2 instead. If that happened while it waited for its turn, it changes nothing. If it happened
later, the file that was moved may have been written to, and the manifest replaced, as after an
interruption. They look at the name last thing before they answer. So they can still miss a move just
after that, or one that's undone between two looks. They don't watch the manifest's name or the spare's.

**If you have a CRC-64/XZ manifest from an earlier `index`, index the catalogue again.** Such a manifest
still works, and `set-star` keeps its CRC. But that's also the CRC of the catalogue's own checksum, so it
can't tell two sound catalogues of one size apart if their stars differ only in the last block. It
misses a star that's set there, and all of the stars if there's only one block. `locate` then calls the
wrong catalogue intact, and `repair` copies from an old spare.

The commands exit with 2 for a refused manifest or block size, or a file that can't be read or written
or that something else changes meanwhile. For a cached gigabyte with default blocks, `index` takes
0.2 s, `locate` 0.1 s and `repair` from 0.25 s for one block to 1.5 s for all, each in 5 MB. `set-star`
reads at most 200 KB of the catalogue. With other block sizes, allow 24 bytes for each block, and room
for one whole block in `repair`.

Every command checks what the system returns when the file is read. If it has the file cached, that's
the cached copy and not the disk's, which is taken to be enough.

## Speed
These are milliseconds for a gigabyte in memory, from bench/load.stet on four cores of a Xeon with
AVX-512. The figures in brackets are for a build with `--no-avx512`, which uses AVX2.

| Check | One core | All cores | Stream of 64 KiB pieces | Runs of 16 to 8,192 bytes, combined |
|-|-|-|-|-|
| CRC-64/XZ | 117 (248) | 29 (62) | 118 (249) | 171 (305) |
| CRC-32 | 80 (150) | 20 (38) | 78 (151) | 125 (194) |
| CRC-21/CAN-FD | 72 (137) | 18 (35) | 70 (132) | 111 (170) |
| CRC-7/MMC | 57 (97) | 15 (25) | 59 (96) | 95 (131) |

The time depends on the width, and not on the polynomial or the bit order. An `update` of eight bytes
takes about 18 ns, and a `combine` up to about 300 ns. bench/sizes.stet times such small calls.

Those times need the 64 vector lanes, which take input of 512 bytes or more. Stet only offers vectors
to an imported package in a release, so your other builds use eight scalar lanes. These are rough
times for a gigabyte of CRC-64/XZ on one core, in a program that imports the package.

| Your build | Lanes | Seconds |
|-|-|-|
| `stet release` | vector | 0.2 |
| `stet build`, with `Crc.new(model, always_use_vectors: true)` | vector | 0.2 |
| `stet build` | scalar | 0.5 |
| `stet build` for Wasm | scalar | 0.9 |
| `stet release` for Wasm | vector | 1.3 |
| `stet run` or `stet build --dev` | scalar | 2 |
| `stet release`, on an x86 processor without AVX2 | vector | 3.3 |
| JavaScript | scalar | 6 to 9 |

With `always_use_vectors`, a development build emulates the vectors, and takes about 40 seconds. So
does one inside this project, such as the demo under `stet run`. Your first release spends about 20
seconds proving that the two kinds of lanes agree.

## What's proved
These hold for every model that `Crc.new` accepts, and for data of any length.
- `Crc.new` accepts a model exactly when its width is from 1 to 64 and its numbers fit that width.
- `checksum` equals the bit-at-a-time calculation in definition.stet, and fits the width. That covers
  building the tables, the scalar lanes, the vector lanes and their short first tile.
- Given the true checksums of the pieces and the second one's true size, `update` and `combine` give
  the checksum of the whole, even if a piece is empty. `parallel_checksum` gives it too.
- If you overwrite some bytes, you can work out the new checksum without reading the rest of the data.
  `replacing_gives_the_whole`, in any_crc.stet, gives the formula.
- `combine` scans nothing, and multiplies at most once for every five bits of the size. That counts
  multiplications, and its time is only tested.
- If the polynomial is odd, damage within a run of bytes that's no wider than the CRC always changes
  the checksum. For CRC-32, that's any four bytes in a row. It says nothing of widths under 8, or of
  bytes that are added or lost.
- `checksum`, `update`, `combine` and `parallel_checksum` always finish. The package never panics,
  apart from testing on each call that a checksum passed to `update` or `combine` is in range, and
  that a manifest has the `block` that's asked for.
- `checksum`, `update` and `combine` never allocate, and nor does scanning a share in
  `parallel_checksum`. The loop that hands the shares to threads may, and no claim limits how much.
  The compiler checks this for this project's native code, and not again in your program or for
  JavaScript.
- `Manifest.of` and an `Indexer` accept exactly the block sizes from 1 up. They give the same manifest
  however the data is cut, and it has the bit-at-a-time checksum of each block. Its `whole_checksum`
  is that of the data.
- `compare` and a `Comparer` give the same report however the data is cut. It covers each block that's
  missing a byte or has another checksum, and no other, in ranges that are in order and don't touch.
  Its surplus is right too.
- A manifest is saved in the format above, and loads back the same. Any bytes that load are exactly
  what the loaded manifest saves as. Loading always finishes.
- `Comparer.add` never allocates, and nor does the scan inside `Indexer.add`.

A report goes by checksums, so "intact" doesn't prove that the bytes are the same. One change is missed
every time: a block holds both the changed bytes and the data's own checksum, which was updated to
match and uses the manifest's CRC. So if your data holds a CRC of itself, give its manifest a polynomial
that shares no factor with that one, as the demo does.

The proofs are about the source. They trust the compiler for the vector instructions and the runtime
for the threads.

Of the demo, only these are proved:
- `repair` writes only inside ranges that its comparison reported as damaged, and only resizes to the
  size that the manifest records. That it writes the right bytes is only tested.
- `repair` only resizes once its writes are synced, and a comparison since the last of them has reported
  no damaged block. That the comparison reads the file correctly is only tested.
- `set-star` writes nothing in place but the given star, at its position, and the file's last eight
  bytes. It also saves a whole file, and that this is always the manifest is only tested.
- Given the true old checksum and old bytes, `set-star`'s calculation gives the true new checksum.
  Storing that, and updating each block's checksum in the manifest, are only tested.

For all of these, it's only tested that the arguments and files are read correctly, that the writes
happen and can be repaired after an interruption, and that writes and syncs go to the right file.

## What's only tested
- That definition.stet is what other people mean by a CRC. The package gives 31 published checksums,
  and agrees with a second bit-at-a-time calculation, tests/reference.stet, for every width and bit
  order.
- The real vector instructions, with and without AVX-512, for every width and bit order, at every
  length up to 2,048 bytes and at 100,000. They're compared with the standard library's CRCs, or with
  the bit-at-a-time calculation for widths from 33 to 64 with the highest bit first, and for the
  published models, such as CRC-64/ECMA-182. That's on the machine that runs the tests, so on a recent
  x86 nothing tries the code for arm64, Wasm or processors without AVX2.
- Real threads, on a gigabyte, against two of the standard library's CRCs, and that
  `parallel_checksum`, `Manifest.of` and `compare` give them some of the work.
- That combining is quick for sizes up to 2^56.
- That a gigabyte is verified within ten seconds, even on one core, by the demo's `stet build`, and by
  the development build, plain build and release of a program that imports the package. That release
  has to keep the vector code. Nothing times JavaScript.
- That `update` and `combine` do panic on a checksum that's out of range.
- That a program with `must not panic` can be released when it passes the results of these calls back
  to `update` and `combine`, and when it makes, saves, loads and compares with a manifest.
- That loading refuses every checksum that no block of its size could have, gives the right reason
  for each refusal, and takes no memory for a size that the header merely states.
- The demo finds flipped bits and files that were cut short, extended or zeroed. It gives no wrong
  verdict on a failing disk, and none at all on a file that grows while it's read. A crash while it
  saves leaves the old catalogue or the new one.
- `index` and `locate` take under ten seconds for a gigabyte, and give no verdict on a file that grows
  meanwhile. A crash in `index` leaves the old manifest or the new one. Their memory and their use of
  all cores were only measured by hand.
- A manifest from `index` tells generated catalogues apart in just the blocks where they differ, and all
  64 bits of its check count in the block that holds the catalogue's checksum. `index` doesn't save over
  a catalogue.
- `repair` agrees with a plain version that knows the original. With a bad spare, and a kill, a power
  cut or a disk fault at its file operations, it harms no sound block, shortens no file that it leaves
  damaged, and the next run finishes. Once it has said `intact`, a power cut undoes nothing, unless an
  earlier run's sync failed (see NOTES.md). It's also tested against another writer.
- `set-star` gives the catalogue and the manifest that going through all of the data would, for
  generated CRCs and block sizes, and reads under a megabyte of a gigabyte. It hides no damage. After a
  kill, a power cut or a disk fault at its file operations, `repair` gives the old catalogue or the new
  one, even for a star that's chosen to fool the manifest's CRC-32. Once it has answered, a power cut
  undoes nothing. A limit on the file's size, or lost output, makes it exit with 2, and can't leave
  part of a star.
- Any two of `index`, `repair` and `set-star` end as if they had run one after the other, at whichever
  of the first one's file operations the second starts. Each exits with 2 if the catalogue is moved
  aside between any two of its file operations.
