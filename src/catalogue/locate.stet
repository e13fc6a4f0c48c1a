// `locate` says where a file differs from its manifest.
import any_crc { Report }
import io
import ./manifests

// It takes any file, and a manifest of any CRC.
pub fn locate(path: Path, manifest_path: Path) -> Report {
  manifest = manifests.load(manifest_path)
  manifests.compare(io.open(path), manifest)
}
