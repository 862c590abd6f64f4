// A catalog's folder and its file of pages, held open.
//
// A name can come to mean another folder at any moment, as when a backup is restored. So a command
// looks its catalog up by name just once, and reaches every file through the folder that it found.
must only panic explicitly

import io

pub const pages_name = "pages"

pub type FolderProblem = no_catalog | has_catalog | moved

// The path is private, so that nothing else can open a file by it.
pub type Home { path: Path, pub readonly folder: io.Folder, pub readonly pages: io.File }

// Opening a catalog to read it needs no leave to write.
pub type Access = to_read | to_edit

pub fn Home.open(path: Path, access: Access) -> Home {
  {
    folder = match access {
      :to_read => io.Folder.open_to_read(path)
      :to_edit => io.Folder.open_to_edit(path)
    }

    pages = match access {
      :to_read => folder.open(pages_name)
      :to_edit => folder.open_to_write(pages_name, create: false)
    }

    Home { path, folder, pages }
  } catch io.Error { reason: :missing | :not_folder, .. } {
    fail FolderProblem.no_catalog
  }
}

// Fails unless the name still leads to this folder, and that still has these pages. A change that
// went ahead anyway would succeed where nobody will look for it.
pub fn Home.check_not_moved(self) {
  is_there =
    is_same(io.stat(@path), @folder.stat()) and is_same(@folder.stat(pages_name), @pages.stat())
  if not is_there { fail FolderProblem.moved }
}

fn is_same(named: io.Stat?, held: io.Stat?) -> Bool {
  named is some(one) and held is some(other) and one.is_same_file(other)
}
