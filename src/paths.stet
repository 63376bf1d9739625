// Where everything is in the data folder:
//
//     store/                the saved state
//     spool/ONE             a transfer's packets, where ONE is its `spool_name`
//     spool/ONE.new         a copy of that spool, until it takes its place
//     staging/ONE           the file or folder that's being made from that spool
//     released/SHA256/NAME  what has been delivered
//
// The claims in main.stet take this module's word that no spool or staged copy is in released/.
import codec
import /share/manifest { Manifest }

pub const draft_suffix = ".new"

pub fn store_folder(data: Path) -> Path { "{data}/store" }

// The store keeps its journal in these two files. The library chose their names.
pub fn state_files(data: Path) -> List<Path> {
  ["{store_folder(data)}/state.0", "{store_folder(data)}/state.1"]
}

pub fn spool_folder(data: Path) -> Path { "{data}/spool" }

pub fn spool(data: Path, name: Str) -> Path { "{spool_folder(data)}/{name}" }

pub fn staging_folder(data: Path) -> Path { "{data}/staging" }

pub fn staged(data: Path, spool_name: Str) -> Path { "{staging_folder(data)}/{spool_name}" }

pub fn released_folder(data: Path) -> Path { "{data}/released" }

// Since it's named after the checksum, a release never replaces different contents.
pub fn checksum_folder(data: Path, manifest: Manifest) -> Path {
  "{released_folder(data)}/{codec.hex(manifest.checksum)}"
}

// Where a file or a folder is once it has been released.
pub fn place(data: Path, manifest: Manifest) -> Path {
  place_in(checksum_folder(data, manifest), manifest)
}

pub fn place_in(parent: Path, manifest: Manifest) -> Path { "{parent}/{manifest.bare_name()}" }

// The folders that each start makes. The store makes its own.
pub fn folders_to_make(data: Path) -> List<Path> {
  [spool_folder(data), staging_folder(data), released_folder(data)]
}
