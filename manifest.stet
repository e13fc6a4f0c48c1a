// A manifest has a checksum for each block of some data, so that damage can be traced to its block.
part of any_crc

pub type BlockSize = Int where it >= 1

// The bytes from `start` up to, but not including, `end`.
pub data ByteRange { start: Size, end: Size }

// Why a manifest, or the data for one, was refused.
pub type ManifestError =
  | block_size_out_of_range
  | data_too_large
  | invalid_model(InvalidModel)
  | wrong_block_count
  | impossible_checksum
  | no_signature
  | wrong_size
  | wrong_checksum
  | invalid_reflection

ManifestError is Shown {
  fn text(self) -> Text {
    match self {
      :block_size_out_of_range => "a block size must be from 1 to 2^63 - 1 bytes"
      :data_too_large => "data can have at most 2^56 bytes"
      :invalid_model(reason) => "{reason}"
      :wrong_block_count => "the number of checksums isn't the number of blocks"
      :impossible_checksum => "a block has a checksum that no data of its size could have"
      :no_signature => "it doesn't begin as a manifest does"
      :wrong_size => "its size isn't that of any manifest"
      :wrong_checksum => "its own checksum is wrong"
      :invalid_reflection => "a reflection must be 0 or 1"
    }
  }
}

// The last block may be short, and empty data has none. It keeps a Model and not a Crc, whose
// tables are larger than most manifests.
pub type Manifest {
  pub readonly model: Model,
  pub readonly block_size: BlockSize,
  pub readonly data_size: Size,
  pub readonly checksums: List<u64>,
}
  // As claims, these wouldn't show a program that imports the package that its calls can't panic.
  where is_valid(model) and checksums.size == data_size.ceil_div(block_size)
  claim every checksum in @checksums { fits(checksum, @model.width) }
  claim are_possible(@checksums, @model, @block_size, @data_size)

pub Manifest is Equal

// Says where block k begins, or else where the data ends.
pub spec fn block_start(block_size: BlockSize, data_size: Int, k: Int) -> Int {
  min(k * block_size, data_size)
}

// Returns what there is of block k.
pub spec fn block_of(bytes: [u8], block_size: BlockSize, k: Int) -> [u8] {
  require k >= 0

  bytes[block_start(block_size, bytes.size, k)..block_start(block_size, bytes.size, k + 1)]
}

// Says whether this is the manifest of these bytes.
pub spec fn Manifest.describes(self, bytes: [u8]) -> Bool {
  @data_size == bytes.size and are_block_checksums(@checksums, @model, @block_size, bytes)
}

spec fn are_block_checksums(
  checksums: [u64],
  model: Model,
  block_size: BlockSize,
  bytes: [u8],
) -> Bool {
  require 1 <= model.width <= 64

  every k in 0..checksums.size {
    checksums[k] == crc_of(model, block_of(bytes, block_size, k))
  }
}

// Makes the manifest of bytes in memory, on all cores.
pub fn Manifest.of(crc: Crc, block_size: Int, bytes: [u8]) -> Manifest fails ManifestError {
  claim succeeds == (block_size >= 1)
  claim if succeeds {
    result.model == crc.model and result.block_size == block_size and result.describes(bytes)
  }

  if block_size < 1 { fail :block_size_out_of_range }
  checksums = crc.block_checksums(block_size, bytes)
  proof block_checksums_are_possible(checksums, crc.model, block_size, bytes)
  Manifest { model: crc.model, block_size, data_size: bytes.size, checksums }
}

fn Crc.block_checksums(self, block_size: BlockSize, bytes: [u8]) -> List<u64> {
  claim result.size == bytes.size.ceil_div(block_size)
  claim are_block_checksums(result, @model, block_size, bytes)
  claim every checksum in result { @is_in_range(checksum) }

  var checksums = List<u64>.filled(bytes.size.ceil_div(block_size), 0)
  parallel.each_index(checksums.size, k => {
    // A large block is divided again, since there may be fewer blocks than cores.
    block = block_range(block_size, bytes.size, k)
    checksums[k] = @parallel_checksum(bytes[block.start..block.end])
  })

  checksums
}

// Makes a manifest from checksums that the caller already has, such as those of a file's shares.
pub fn Manifest.from_checksums(
  model: Model,
  block_size: Int,
  data_size: Size,
  take checksums: List<u64>,
) -> Manifest fails ManifestError {
  claim succeeds
    == (is_valid(model)
      and block_size >= 1
      and checksums.size == data_size.ceil_div(block_size)
      and are_possible(checksums, model, block_size, data_size))
  claim if succeeds {
    result.model == model
      and result.block_size == block_size
      and result.data_size == data_size
      and result.checksums == checksums
  }

  crc = Crc.new(model) catch reason { fail :invalid_model(reason) }
  if block_size < 1 { fail :block_size_out_of_range }
  if checksums.size != data_size.ceil_div(block_size) { fail :wrong_block_count }
  for k, checksum in checksums {
    block = block_range(block_size, data_size, k)
    if not crc.is_possible(checksum, block.end - block.start) { fail :impossible_checksum }
  }

  Manifest { model, block_size, data_size, checksums }
}

// Says whether any data of this size has this checksum. Not every number in range is one, if the
// data has fewer bits than the CRC, or the polynomial is even.
fn Crc.is_possible(self, checksum: u64, size: Size) -> Bool {
  claim result == could_be(@model, checksum, size)
  claim if result { fits(checksum, @model.width) }

  if not @is_in_range(checksum) { return false }
  if 8 * size >= @width and @model.polynomial & 1 == 1 { return true }

  // Each bit of data shifts the remainder, and chooses whether the polynomial is added to it. So
  // this takes away what's left of the initial value, and then each of those additions, latest
  // first.
  padding = 64 - @width
  var rest = switch_layout(@register_from(checksum), @model.reflect_input)
  if size < 8 { rest ^= (@model.initial <<% padding) <<% (8 * size) }
  var added = @model.polynomial <<% padding
  proof layout_switches_back(
    aligned(@model, remainder_behind(@model, checksum)),
    @model.reflect_input,
  )
  spec whole = reduced(rest, added, 8 * size)
  prove could_be(@model, checksum, size) == (whole == 0)
  for done in 0..8 * size {
    invariant reduced(rest, added, 8 * size - done) == whole

    proof nothing_is_taken(rest, 8 * size - done)
    if added == 0 { break }

    // Earlier additions have been shifted further, so only this one can have set its lowest bit.
    if rest & lowest_one(added) != 0 { rest ^= added }
    added = added <<% 1
  }

  rest == 0
}

fn lowest_one(bits: u64) -> u64 { bits & (0 -% bits) }

// Says where block k is in the data.
pub fn Manifest.block(self, k: Size) -> ByteRange {
  require k < @checksums.size

  block_range(@block_size, @data_size, k)
}

fn block_range(block_size: BlockSize, data_size: Size, k: Size) -> ByteRange {
  require k < data_size.ceil_div(block_size)

  claim result.start == block_start(block_size, data_size, k)
  claim result.end == block_start(block_size, data_size, k + 1)
  claim result.start < result.end <= data_size

  start = k * block_size
  ByteRange { start, end: start + min(block_size, data_size - start) }
}

// Builds the tables for the manifest's CRC, as `Crc.new` does.
pub fn Manifest.crc(self, always_use_vectors: Bool = false) -> Crc {
  claim result.model == @model

  Crc.new(@model, always_use_vectors) catch _ { never }
}

// Returns the checksum of the whole data, from those of its blocks.
pub fn Manifest.whole_checksum(self) -> u64 {
  claim every bytes: List<u8> {
    if @describes(bytes) { result == crc_of(@model, bytes) }
  }

  crc = @crc()
  var whole = crc.checksum([])
  for k, checksum in @checksums {
    invariant every bytes: List<u8> {
      if @describes(bytes) {
        whole == crc_of(@model, bytes[..block_start(@block_size, bytes.size, k)])
      }
    }

    block = @block(k)
    whole = crc.join(whole, checksum, block.end - block.start)
  }

  whole
}
