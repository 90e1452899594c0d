// The reasons, other than a failed system call, that a command isn't carried out.
import io
import system
import ./label { past_limit }

pub type Refusal =
  | overlapping_folders(Text, Text)
  | already_in_use(folder: Text)
  | no_store
  | format_1(folder: Text)
  | different_stores(Text, Text)
  | wrong_folder_count(expected: Size)
  | wrong_position(folder: Text, position: Size)
  | different_histories(Text, Text)
  | too_far_behind(folder: Text)
  | later_catalog(folder: Text)
  | no_catalog
  | needs_repair(folder: Text)
  | bad_checksums(folder: Text)
  | unavailable(io.Error)
  | unreadable(io.Error)
  | no_such_file(name: Text)
  | no_such_tree(name: Text)
  | only_slashes(name: Text)
  | bad_path(name: Text)
  | also_a_folder(name: Text, inner: Text)
  | past_the_end(name: Text, size: Size)
  | wrong_size(file: Text)
  | bad_name(file: Text)
  | special_file(file: Text)
  | no_files(folder: Text)
  | partly_lost(offset: Size)
  | output_in_store(folder: Text)
  | dangling_link(name: Text)

pub fn Refusal.message(self) -> Text {
  match self {
    :overlapping_folders(inner, outer) => "{inner} is the same folder as {outer}, or is inside it"
    :already_in_use(folder) => "{folder} isn't empty"
    :no_store => "none of these folders holds a store"
    // The first release wrote format 1. "The previous release" is any that wrote format 2.
    :format_1(folder) =>
      "{folder} was made by the first release: copy its files out with the previous release"
    :different_stores(one, other) => "{one} and {other} belong to different stores"
    :wrong_folder_count(expected) => "this store has {expected} folders: name even a lost one"
    :wrong_position(folder, position) => "{folder} has to be folder number {position + 1}"
    :different_histories(one, other) => "{one} and {other} were updated apart: set one aside"
    :too_far_behind(folder) => "{folder} is over {past_limit.with_commas()} updates behind, and may have been updated apart: "
      + "to forget its list of files, remove its label or name an empty folder, and run repair"
    :later_catalog(folder) =>
      "{folder} has a damaged label, and a later list of files than the other folders: "
        + "removing its label gives up that list"
    :no_catalog => "every copy of the catalog is lost"
    :needs_repair(folder) => "{folder} needs repair before the store can be updated"
    :bad_checksums(folder) => "{folder} has a bad copy of the checksums: run repair"
    :unavailable(reason) => "{reason.unquoted()} (to replace a lost folder, make an empty one)"
    :unreadable(error) =>
      "{error.unquoted()} (if it can't be made readable, remove {error.path} and run repair)"
    :no_such_file(name) => "the store has no file named {name}"
    :no_such_tree(name) => "the store has no files in the tree {name}"
    :only_slashes(name) => "{name} can't name a tree, since it has only slashes"
    :bad_path(name) =>
      "{name} can't be made in a folder, since a part of its path is empty, . or .."
    :also_a_folder(name, inner) => "{name} is both a file and the folder of {inner}"
    :past_the_end(name, size) => "the offset is past the end of {name}, which is at {size}"
    :wrong_size(file) => "{file} is longer than its size says: store a copy of it"
    :bad_name(file) =>
      "{system.unquoted_line(file)} has a name with control characters, or that isn't UTF-8"
    :special_file(file) => "{file} is neither a regular file nor a folder"
    :no_files(folder) => "{folder} has no files below it"
    :partly_lost(offset) => "the block at offset {offset} is lost, so it has to be written whole"
    :output_in_store(folder) => "the output can't be inside {folder}"
    :dangling_link(name) => "{name} is a link that leads nowhere"
  }
}
