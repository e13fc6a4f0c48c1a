# any_crc
A cyclic redundancy check (CRC) of any width from 1 to 64 bits, with any polynomial, bit order,
starting value and final mask. It builds its lookup tables once and takes eight bytes per step, in
up to 64 lanes at once. Checksums of neighbouring pieces can be combined, so threads can each take a
share.

A CRC only guards against accidents, since anyone can forge one. A check of `w` bits misses about
one in 2^`w` of random changes, and a poor polynomial misses more.

## Using it
Add it to your program with `stet add PATH/TO/THIS/FOLDER stars/any_crc`.

```stet
import stars/any_crc { Crc, Model }

const gzip = Crc.new(any_crc.crc_32)  // The tables are built with the program.

fn main() {
  Console.print(gzip.checksum("123456789").hex(8))  // cbf43926

  // Any other CRC is described by its six published parameters. This is CRC-5/USB.
  usb = Crc.new(Model {
    width: 5,
    polynomial: 0x05,
    initial: 0x1f,
    reflect_input: true,
    reflect_output: true,
    final_mask: 0x1f,
  })

  // Each of these gives the checksum of "123456789", which is 19.
  first = usb.checksum("1234")
  Console.print(usb.update(first, "56789").hex(2))
  Console.print(usb.combine(first, usb.checksum("56789"), 5).hex(2))
  Console.print(usb.parallel_checksum("123456789").hex(2))
}
```

| Call | What it does |
|-|-|
| `Crc.new(model)` | Builds 51 KB of tables, in about 20 microseconds. It fails with `InvalidModel` if the width isn't from 1 to 64, or a number doesn't fit the width. `crc_32`, `crc_32c` and `crc_64_xz` are ready-made models. |
| `checksum(bytes)` | Returns the CRC, as a `u64`. |
| `update(earlier, bytes)` | Extends a checksum with more bytes. Start a stream from `checksum([])`, and not from 0. |
| `combine(first, second, second_size)` | Returns the checksum of two neighbouring pieces, in time logarithmic in the second one's size in bytes. |
| `parallel_checksum(bytes)` | Returns the same as `checksum`, using all cores for large input. |
| `is_in_range(number)` | Says whether a number fits the width. `update` and `combine` panic on one that doesn't, so ask this of a checksum that you've read from outside. |

Write the polynomial without its top term, and never reflect it or the initial value, as in the
usual lists of CRCs.

## The demo
src/catalogue saves a gigabyte of made-up stars, and verifies the file with a share on each core.

    stet build src/catalogue/main.stet -o tmp/catalogue
    tmp/catalogue make tmp/sky      # --stars N and --seed N make other catalogues
    tmp/catalogue verify tmp/sky    # intact: 67,108,864 stars, checksum ef17759467dd9b3d

`verify` exits with 0 if the file is intact, 1 if it's damaged, and 2 if it can't be read. With the
file cached, it takes 0.07 s and 3.5 MB of memory, or 0.27 s on one core.

## Speed
These are milliseconds for a gigabyte in memory, from bench/load.stet on four cores of a Xeon with
AVX-512. The figures in brackets are for a build with `--no-avx512`, which uses AVX2.

| Check | One core | All cores | Stream of 64 KiB pieces | Runs of 16 to 8,192 bytes, combined |
|-|-|-|-|-|
| CRC-64/XZ | 117 (248) | 29 (62) | 118 (249) | 171 (305) |
| CRC-32 | 80 (150) | 20 (38) | 78 (151) | 125 (194) |
| CRC-21/CAN-FD | 72 (137) | 18 (35) | 70 (132) | 111 (170) |
| CRC-7/MMC | 57 (97) | 15 (25) | 59 (96) | 95 (131) |

The time depends on the width, and not on the polynomial or the bit order. An `update` of eight bytes
takes about 18 ns, and a `combine` up to about 300 ns. bench/sizes.stet times such small calls.

Those times need the 64 vector lanes, which take input of 512 bytes or more. Stet only offers vectors
to an imported package in a release, so your other builds use eight scalar lanes. These are rough
times for a gigabyte of CRC-64/XZ on one core, in a program that imports the package.

| Your build | Lanes | Seconds |
|-|-|-|
| `stet release` | vector | 0.2 |
| `stet build`, with `Crc.new(model, always_use_vectors: true)` | vector | 0.2 |
| `stet build` | scalar | 0.5 |
| `stet build` for Wasm | scalar | 0.9 |
| `stet release` for Wasm | vector | 1.3 |
| `stet run` or `stet build --dev` | scalar | 2 |
| `stet release`, on an x86 processor without AVX2 | vector | 3.3 |
| JavaScript | scalar | 6 to 9 |

With `always_use_vectors`, a development build emulates the vectors, and takes about 40 seconds. So
does one inside this project, such as the demo under `stet run`. Your first release spends about 20
seconds proving that the two kinds of lanes agree.

## What's proved
These hold for every model that `Crc.new` accepts, and for data of any length.
- `Crc.new` accepts a model exactly when its width is from 1 to 64 and its numbers fit that width.
- `checksum` equals the bit-at-a-time calculation in definition.stet, and fits the width. That covers
  building the tables, the scalar lanes, the vector lanes and their short first block.
- Given the true checksums of the pieces and the second one's true size, `update` and `combine` give
  the checksum of the whole, even if a piece is empty. `parallel_checksum` gives it too.
- `combine` scans nothing, and multiplies at most once for every five bits of the size. That counts
  multiplications, and its time is only tested.
- If the polynomial is odd, damage always changes the checksum when it's confined to neighbouring
  bytes that together are no wider than the CRC, such as any four for CRC-32. That says nothing of
  widths under 8, or of bytes that are added or lost.
- `checksum`, `update`, `combine` and `parallel_checksum` always finish. The package never panics,
  apart from testing on each call that a checksum passed to `update` or `combine` is in range.
- `checksum`, `update` and `combine` never allocate, and nor does scanning a share in
  `parallel_checksum`. The loop that hands the shares to threads may, and no claim limits how much.
  The compiler checks this for this project's native code, and not again in your program or for
  JavaScript.

The proofs are about the package's source. They trust the compiler for the vector instructions and
the runtime for the threads, and they don't cover the demo.

## What's only tested
- That definition.stet is what other people mean by a CRC. The package gives 31 published checksums,
  and agrees with a second bit-at-a-time calculation, tests/reference.stet, for every width and bit
  order.
- The real vector instructions, with and without AVX-512, for every width and bit order, at every
  length up to 2,048 bytes and at 100,000. They're compared with the standard library's CRCs, or with
  the bit-at-a-time calculation for widths from 33 to 64 with the highest bit first, and for the
  published models, such as CRC-64/ECMA-182. That's on the machine that runs the tests, so on a recent
  x86 nothing tries the code for arm64, Wasm or processors without AVX2.
- Real threads, on a gigabyte, against two of the standard library's CRCs, and that
  `parallel_checksum` gives them some of the work.
- That combining is quick for sizes up to 2^56.
- That a gigabyte is verified within ten seconds, even on one core, by the demo's `stet build`, and by
  the development build, plain build and release of a program that imports the package. That release
  has to keep the vector code. Nothing times JavaScript.
- That `update` and `combine` do panic on a checksum that's out of range.
- That a program with `must not panic` can be released when it passes the results of these calls back
  to `update` and `combine`.
- The demo finds flipped bits and files that were cut short, extended or zeroed. It gives no wrong
  verdict on a failing disk, and none at all on a file that grows while it's read. A crash while it
  saves leaves the old catalogue or the new one.
