// Lemmas for the claims in update_tree.stet.
part of update

proof fn has_listed_files(
  tree: Tree,
  before: Map<Text, Entry>,
  after: Map<Text, Entry>,
  listed: [Listed],
  unchanged: Set<Text>,
  changed: [Listed],
) {
  require replaces_tree(tree, before, after, unchanged, changed)
  require changed == listed.filter(file => not unchanged.has(file.path))
  require every path in unchanged {
    before.has(tree.prefix + path) and any file in listed { file.path == path }
  }

  claim every path in unchanged {
    after.get(tree.prefix + path) == before.get(tree.prefix + path)
  }

  claim every name: Text {
    if name.starts_with(tree.prefix) {
      after.has(name) == any file in listed { name == tree.prefix + file.path }
    }
  }

  claim changed.is_empty() == every file in listed { unchanged.has(file.path) }
  claim if changed.is_empty() and before.count((name, _) => not after.has(name)) == 0 {
    every name: Text { before.has(name) == after.has(name) }
  }
}
