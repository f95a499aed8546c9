// A watched folder is known by a marker inside it, and not by its path. A mount point whose disk
// is missing has no marker, so it can't pass for a folder that has been emptied.
import codec
import io
import ./ledger { Refusal }

pub const own_folder = ".dmd"
const marker = ".dmd/id"

pub type Root { pub readonly id: Text, pub readonly folder: io.Folder, pub readonly stat: io.Stat }

pub fn Root.open(path: Path) -> Root {
  folder = io.Folder.open_to_edit(path)
  stat = folder.stat() else fail folder.error("", :missing)
  Root { id: folder.read_text(marker, 256).trim(), folder, stat }
}

// Marks a folder as belonging to the state folder with this tag. It can't belong to two, since
// neither would know the other's holds.
pub fn Root.enroll(path: Path, tag: Str) -> Root {
  folder = io.Folder.open_to_edit(path)
  folder.make_folders(own_folder)
  if not folder.exists(marker) {
    folder.save_new(marker, "{tag}-{codec.hex(Random.bytes(8))}\n")
  }

  folder.sync(own_folder)
  root = Root.open(path)
  if not root.id.starts_with("{tag}-") {
    fail Refusal { reason: "{folder.name} is enrolled with another state folder" }
  }

  root
}
