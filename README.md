# any_crc
A cyclic redundancy check (CRC) of any width from 1 to 64 bits, with any polynomial, bit order,
starting value and final mask. It builds its lookup tables once and takes eight bytes per step, in
64 lanes at once for input of 512 bytes or more. Checksums of neighbouring pieces can be combined, so
threads can each take a share.

A CRC only guards against accidents, since anyone can forge one. A check of `w` bits misses about
one in 2^`w` of random changes, and a poor polynomial misses more.

## Using it
Add it to your program with `stet add PATH/TO/THIS/FOLDER stars/any_crc`.

```stet
import stars/any_crc { Crc, Model }

const gzip = Crc.new(any_crc.crc_32)  // The tables are built with the program.

fn main() {
  Console.print(gzip.checksum("123456789").hex(8))  // cbf43926

  // Any other CRC is described by its six published parameters. This is CRC-5/USB.
  usb = Crc.new(Model {
    width: 5,
    polynomial: 0x05,
    initial: 0x1f,
    reflect_input: true,
    reflect_output: true,
    final_mask: 0x1f,
  })

  // Each of these gives the checksum of "123456789", which is 19.
  first = usb.checksum("1234")
  Console.print(usb.update(first, "56789").hex(2))
  Console.print(usb.combine(first, usb.checksum("56789"), 5).hex(2))
  Console.print(usb.parallel_checksum("123456789").hex(2))
}
```

| Call | What it does |
|-|-|
| `Crc.new(model)` | Builds 51 KB of tables, in about 20 microseconds. It fails with `InvalidModel` if the width isn't from 1 to 64, or a number doesn't fit the width. `crc_32`, `crc_32c` and `crc_64_xz` are ready-made models. |
| `checksum(bytes)` | Returns the CRC, as a `u64`. |
| `update(earlier, bytes)` | Extends a checksum with more bytes. Start a stream from `checksum([])`, and not from 0. |
| `combine(first, second, second_size)` | Returns the checksum of two neighbouring pieces, in time logarithmic in the second one's size in bytes. |
| `parallel_checksum(bytes)` | Returns the same as `checksum`, using all cores for large input. |
| `is_in_range(number)` | Says whether a number fits the width. `update` and `combine` panic on one that doesn't, so ask this of a checksum that you've read from outside. |

Write the polynomial without its top term, and never reflect it or the initial value, as in the
usual lists of CRCs.

## The demo
src/catalogue saves a gigabyte of made-up stars, and verifies the file with a share on each core.

    stet build src/catalogue/main.stet -o tmp/catalogue
    tmp/catalogue make tmp/sky      # --stars N and --seed N make other catalogues
    tmp/catalogue verify tmp/sky    # intact: 67,108,864 stars, checksum ef17759467dd9b3d

`verify` exits with 0 if the file is intact, 1 if it's damaged, and 2 if it can't be read. With the
file cached, it takes 0.07 s and 3.5 MB of memory, or 0.27 s on one core.

## Speed
These are milliseconds for a gigabyte in memory, from bench/load.stet on four cores of a Xeon with
AVX-512. The figures in brackets are for a build with `--no-avx512`, which uses AVX2.

| Check | One core | All cores | Stream of 64 KiB pieces | Runs of 16 to 8,192 bytes, combined |
|-|-|-|-|-|
| CRC-64/XZ | 117 (248) | 29 (62) | 118 (249) | 171 (305) |
| CRC-32 | 80 (150) | 20 (38) | 78 (151) | 125 (194) |
| CRC-21/CAN-FD | 72 (137) | 18 (35) | 70 (132) | 111 (170) |
| CRC-7/MMC | 57 (97) | 15 (25) | 59 (96) | 95 (131) |

The time depends on the width, and not on the polynomial or the bit order. An `update` of eight bytes
takes about 18 ns, and a `combine` up to about 300 ns. bench/sizes.stet times such small calls.

Long input needs vector instructions to be fast. Without them it's far slower: about 40 MB/s for
CRC-64 in `stet run`, `stet test` and other development builds, and 6 MB/s in JavaScript.

## What's proved
- `Crc.new` accepts a model exactly when its width is from 1 to 64 and its numbers fit that width.
- Every checksum fits the width.
- `checksum`, `update`, `combine` and `parallel_checksum` always finish. The package never panics,
  apart from testing on each call that a checksum passed to `update` or `combine` is in range.
- `checksum`, `update` and `combine` never allocate, and nor does scanning a share in
  `parallel_checksum`. Handing the shares to threads may.

## What's only tested
- Checksums equal the bit-at-a-time calculation in tests/reference.tests. That's tried for every
  width and bit order at every length up to 264 bytes and at some up to 1,600, on generated models
  and data, and on 31 published checksums.
- Optimized builds, with and without AVX-512, agree with the standard library's CRCs at every length
  up to 2,048 bytes, for every width and bit order that it has, and on a gigabyte on real threads.
- Updating or combining gives the checksum of the whole, including for empty and uneven pieces.
  For sizes too large to scan, up to 2^56, combining is quick and gives the same in either grouping.
- The demo finds flipped bits and files that were cut short, extended or zeroed, and verifies a
  gigabyte within ten seconds.
