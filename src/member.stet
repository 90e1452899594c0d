// One of a store's folders as a command found it, and what's wrong with it.
import io
import ./drive { Access, Drive }
import ./group { Fault }
import ./journal { Update }
import ./label { Label }

// What came of reading a label or a journal. One that's bad leaves the rest of its folder in use.
pub type Record<T> = intact(T) | missing | corrupt | unreadable(io.Error)

// Both records are missing if the folder couldn't be opened, and the drive then says why. The
// journal counts as intact until `take_update` has tried it.
pub type Member {
  pub drive: Drive,
  pub readonly label: Record<Label> = :missing,
  journal: Record<List<u8>> = :missing,
  is_stale: Bool = false,
}

fn read_label(drive: Drive) -> Record<Label> {
  found = drive.read_label() catch e { return :unreadable(e) }
  saved = found else return :missing
  label = Label.decode(saved) else return :corrupt
  :intact(label)
}

fn read_journal(drive: Drive) -> Record<List<u8>> {
  found = drive.read_journal() catch e { return :unreadable(e) }
  saved = take found else return :missing
  :intact(saved)
}

// Opens and locks the folder. Whatever fails is kept, since the other folders may make up for it.
pub fn Member.open(path: Path, holds_parity: Bool, access: Access) -> Member {
  drive = Drive.open(path, holds_parity, access) catch e {
    return Member { drive: Drive.unavailable(path, holds_parity, e) }
  }

  journal = read_journal(drive)
  label = read_label(drive)
  Member { drive, label, journal }
}

// Returns the update in this folder's journal. It's done only once, and lets go of the journal's
// bytes, which may be as many as a batch's.
pub fn Member.take_update(edit self, store_id: u64) -> Update? {
  :intact(saved) = @journal else return none
  update = Update.decode(store_id, saved)
  @journal = if update is none { :corrupt } else { :intact([]) }
  update
}

// Notes that the folder's label is behind the store.
pub fn Member.mark_stale(edit self) { @is_stale = true }

// Saves a label that's up to date, once a repair has made it true.
pub fn Member.relabel(edit self, take label: Label) {
  @drive.save_label(label)
  @label = :intact(label)
  @is_stale = false
}

// The generation of the label that was found, or none if that isn't intact.
pub fn Member.generation(self) -> Size? {
  if @label is :intact(label) { label.version.generation } else { none }
}

// Why the folder isn't up to date. Nothing in it is then trusted but what matches the catalog's
// stamps, or a checksum that does.
pub fn Member.fault(self) -> Fault? {
  claim (result is none)
    == (@label is :intact(label) and not label.is_under_repair and not @is_stale)

  match @label {
    :intact(_) if @is_stale => :stale
    :intact(label) => if label.is_under_repair { :unfinished } else { none }
    :missing => @drive.folder_fault() else Fault.missing
    :corrupt => :corrupt
    :unreadable(_) => :unreadable
  }
}

// Most of the time a folder has no journal, so a missing one is no fault.
pub fn Member.journal_fault(self) -> Fault? {
  match @journal {
    :intact(_) | :missing => none
    :corrupt => :corrupt
    :unreadable(_) => :unreadable
  }
}

// Why the label couldn't be read, or else the journal.
pub fn Member.record_error(self) -> io.Error? {
  if @label is :unreadable(error) { return error }
  if @journal is :unreadable(error) { return error }
  none
}

// Fails if the folder, or a file that was opened with it, is there and can't be used. That may be
// for want of a permission, and not because anything is lost.
pub fn Member.fail_if_unreadable(self) {
  if @drive.unavailability() is some(error) and error.reason is not :missing { fail error }
  if @record_error() is some(error) { fail error }
}
