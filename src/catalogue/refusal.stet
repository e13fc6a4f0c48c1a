// Why a command exits with 2.
import any_crc { ManifestError }
import system

pub type Refusal = same_file | over_catalogue | bad_manifest(ManifestError)

pub Refusal is Shown {
  fn text(self) -> LogLine {
    match self {
      :same_file => "the catalogue and its manifest can't be the same file"
      :over_catalogue => "the manifest can't be saved over a catalogue"
      :bad_manifest(reason) => "the manifest is refused: {system.unquoted_line("{reason}")}"
    }
  }
}
