import any_crc { Crc, Indexer, Manifest }
import random
import ./models { AnyModel, SmallBlockSize, digits_manifest, each_shape_of_crc, xmodem }

fn index_pieces(crc: Crc, block_size: Int, pieces: [List<u8>]) -> Manifest {
  var indexer = Indexer.new(crc, block_size)
  for piece in pieces { indexer.add(piece) }
  indexer.finish()
}

test "uneven and empty pieces give the manifest of the whole" {
  pieces = ["1", "", "234567", "89"].map(piece => copy piece.bytes)
  crc = Crc.new(any_crc.crc_32)
  expect index_pieces(crc, 4, pieces) == digits_manifest()
  expect index_pieces(crc, Int.max_value(), pieces).checksums == [0xcbf4_3926]
}

test "an indexer refuses a block size under 1" {
  expect Indexer.new(Crc.new(xmodem), each(0, -1, Int.min_value())) fails :block_size_out_of_range
}

test "any pieces give the manifest of the whole" (
  model: AnyModel,
  block_size: SmallBlockSize,
  pieces: List<List<u8>>,
) {
  crc = model.crc()
  expect index_pieces(crc, block_size, pieces) == Manifest.of(crc, block_size, pieces.flatten())
}

test "every width and bit order gives the same manifest wherever the data is cut" {
  var rng = random.new(1)
  crc = each_shape_of_crc(edit rng)
  bytes = rng.bytes(30)
  for cut in 0..=bytes.size {
    expect index_pieces(crc, 10, [bytes[..cut], bytes[cut..]]) == Manifest.of(crc, 10, bytes)
  }
}
