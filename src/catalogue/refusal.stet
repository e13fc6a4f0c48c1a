// Why a command exits with 2. The only other reasons are a wrong command line, which `cli` reports,
// and an `io.Error`, for a file that can't be read or written or that changes meanwhile.
import any_crc { ByteRange, ManifestError }
import system
import ./stars { Damage }

pub type Refusal =
  // From every command that reads a manifest
  | bad_manifest(ManifestError)
  // From every command that takes a turn
  | same_file
  | moved
  // From index
  | over_catalogue
  // From set-star
  | no_such_star(number: Size, star_count: Size)
  | bad_layout(Damage)
  | other_size
  | damaged_block(ByteRange)

pub Refusal is Shown {
  fn text(self) -> LogLine {
    match self {
      :bad_manifest(reason) => "the manifest is refused: {system.unquoted_line("{reason}")}"
      :same_file => "the catalogue and its manifest can't be the same file"
      :moved => "the catalogue was moved, removed or replaced meanwhile"
      :over_catalogue => "the manifest can't be saved over a catalogue"
      :no_such_star(number, star_count) =>
        "there's no star {number}, since the catalogue has {star_count}, numbered from 0"
      :bad_layout(damage) => "the catalogue is damaged: {system.unquoted_line("{damage}")}"
      :other_size => "the catalogue doesn't have the size that its manifest records"
      :damaged_block(block) =>
        "the catalogue differs from its manifest in {block.start}..{block.end}, so repair it first"
    }
  }
}
