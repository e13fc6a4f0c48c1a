import random
import ./division { Divisor }
import ./scanner { switch_layout }

test "the wide scanner agrees with the plain one at every length up to three tiles" {
  var rng = random.new(1)
  (width, is_reflected) = (each(5, 16, 21, 32, 33, 64), each(false, true))
  plain = Scanner.new(Divisor { polynomial: rng.next() <<% (64 - width), is_reflected })
  wide = WideScanner.new(plain, width)
  bytes = rng.bytes(3 * tile_size)
  for size in 0..=bytes.size {
    start = switch_layout(rng.next() <<% (64 - width), is_reflected)
    expect wide.scan(plain, start, bytes[..size]) == plain.scan(start, bytes[..size])
  }
}
