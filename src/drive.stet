// One of a store's folders, and the files in it:
//
//   label       which store this is, and the last update that the folder took part in
//   catalog.N   the list of files, as update N left it
import io
import ./label { Label }

const label_name = "label"

pub type Access = reading | writing

type Opened { folder: io.Folder, lock: io.Lock }
type State = opened(Opened) | unavailable(io.Error)

// Every call on a drive that's unavailable fails with the reason for that.
pub type Drive { pub readonly name: Text, state: State }

// Opens and locks the folder. Readers share the lock, and a writer waits to have it alone.
pub fn Drive.open(path: Path, access: Access) -> Drive {
  folder = match access {
    :reading => io.Folder.open_to_read(path)
    :writing => io.Folder.open_to_edit(path)
  }

  lock = folder.lock(shared: access is :reading)
  Drive { name: path.display(), state: :opened(Opened { folder, lock }) }
}

pub fn Drive.unavailable(path: Path, take reason: io.Error) -> Drive {
  Drive { name: path.display(), state: :unavailable(reason) }
}

fn Drive.opened(self) -> read Opened {
  match @state {
    :opened(opened) => opened
    :unavailable(reason) => fail reason
  }
}

// The top folder of an ext4 drive always has lost+found. A killed save leaves a hidden file.
pub fn Drive.is_empty(self) -> Bool {
  @opened().folder.list_names().all(name => name == "lost+found" or name.starts_with("."))
}

fn Drive.read_if_present(self, name: Str) -> List<u8>? {
  folder = @opened().folder
  some(folder.read(name)) catch io.Error { reason: :missing, .. } { none }
}

pub fn Drive.read_label(self) -> List<u8>? { @read_if_present(label_name) }

pub fn Drive.save_label(self, label: Label) { @opened().folder.save(label_name, label.encode()) }

fn catalog_name(generation: Size) -> Text { "catalog.{generation}" }

pub fn Drive.read_catalog(self, generation: Size) -> List<u8>? {
  @read_if_present(catalog_name(generation))
}
