// Where an archive keeps its files.
//
//   public/     what readers may see
//   private/    everything else
import io

// The group may get in, so that editors with accounts of their own can share an archive.
const private_mode = 0o770

// Makes an archive, or whatever is missing from one whose making was interrupted.
pub fn create(root: Path) {
  folder = io.Folder.open_or_create(root)
  folder.make_folders("public")
  folder.make_folders("private", mode: private_mode)
}
