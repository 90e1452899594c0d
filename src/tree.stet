// Stored names, and the trees that they make. A tree is all the files whose names begin with its
// own and a slash, however they were stored.
import ./catalog { Entry, load }
import ./refusal { Refusal }

// Reports have a line for each thing, so a name can't have a line break.
pub type Name = Text
  where not it.is_empty() and not it.chars.any(char => char.is_unsafe_to_print()),
    "can't be empty or have control characters"

// `prefix` is the tree's name and a slash.
pub type Tree { pub readonly prefix: Text }
  claim @prefix.ends_with("/")

// Slashes at the end of the name are dropped.
pub fn Tree.new(name: Str) -> Tree {
  last = name.bytes.find_last_where(byte => byte != '/') else fail Refusal.only_slashes(name)
  Tree { prefix: "{name[..last + 1]}/" }
}

pub fn Tree.name(self) -> Str { @prefix.trim_suffix("/") }

pub fn Tree.has(self, name: Str) -> Bool { name.starts_with(@prefix) }

// Returns the names of the tree's files in order, and fails if it has none.
pub fn Tree.names_in(self, files: Map<Text, Entry>) -> List<Text> {
  names = files.keys().filter(name => @has(name)).sorted()
  if names.is_empty() { fail Refusal.no_such_tree(@name()) }
  names
}

// Returns the files that aren't in the tree, and those whose paths within it are `spared`.
pub fn Tree.removed_from(
  self,
  take files: Map<Text, Entry>,
  spared: Set<Text>,
) -> Map<Text, Entry> {
  claim every name: Text {
    is_removed = name.starts_with(@prefix) and not spared.has(@path_of(name))
    result.get(name) == if is_removed { none } else { (old files).get(name) }
  }

  claim every slot: Int { load(result, slot) <= load(old files, slot) }

  files.retain((name, _) => not @has(name) or spared.has(@path_of(name)))
  files
}

// Returns the path within the tree of one of its files.
pub fn Tree.path_of(self, name: Str) -> Str { name[@prefix.size..] }

// Fails unless these files of the tree can all be made in one folder.
pub fn Tree.check_paths(self, names: [Text]) {
  taken = Set.of(names)
  for name in names {
    path = @path_of(name)
    if path.split('/').any(piece => piece is "" | "." | "..") { fail Refusal.bad_path(name) }
    for at in @prefix.size..name.size {
      if name[at] == '/' and taken.has(name[..at]) { fail Refusal.also_a_folder(name[..at], name) }
    }
  }
}
