// A store and its copies, as a tree. Each version but the first has the number of its parent.
data Node { version: Version, parent: Size?, is_listed: Bool }

type Writer = same_command | new_command | format_2_update | format_2_repair

data Growth { parent: u8, writer: Writer }

fn tree_of(growths: [Growth]) -> List<Node> {
  var nodes: List<Node> = [
    Node { version: Version { generation: 0, id: 0 }, parent: none, is_listed: false },
  ]

  for growth in growths {
    at = Int(growth.parent) % nodes.size
    parent = copy nodes[at]
    id = u64(nodes.size)

    // Format 2 never comes after format 3, and a command runs on just one copy.
    is_listed = parent.is_listed or growth.writer is :same_command | :new_command
    may_go_on = parent.is_listed
      and not nodes.any(node => node.parent == at and node.version.id == parent.version.id)
    version = if is_listed {
      goes_on = growth.writer is :same_command and may_go_on
      parent.version.next(if goes_on { parent.version.id } else { id }, parent.version.generation)
    } else {
      var branches = copy parent.version.branches
      if growth.writer is :format_2_repair { branches.push(id) }
      Version { generation: parent.version.generation + 1, id, branches }
    }

    nodes.push(Node { version, parent: at, is_listed })
  }

  nodes
}

fn descends(nodes: [Node], from: Size, at: Size) -> Bool {
  at == from or (nodes[at].parent is some(parent) and descends(nodes, from, parent))
}

test "a version follows its ancestors, and no other that's in format 3" (growths: List<Growth>) {
  nodes = tree_of(growths.first_items(30))
  for at, node in nodes {
    for from, other in nodes {
      (newer, older) = (node.version, other.version)
      if descends(nodes, from, at) {
        expect newer.may_follow(older)
      } else if other.is_listed
          or older.generation >= newer.generation
          or not older.branches.all(id => newer.branches.has(id)) {
        expect not newer.may_follow(older)
      }
    }
  }
}

test "a long history keeps just the last commands, however many batches each took" {
  // The first two are in format 2.
  var ends: List<Version> = [Version { generation: 0, id: 0 }, Version { generation: 1, id: 1 }]
  for id in 2..1100 {
    var version = copy ends[id - 1]
    for _ in 0..=id % 3 { version = version.next(u64(id), ends[id - 1].generation) }
    ends.push(version)
  }

  for missed, older in ends.reversed() {
    expect older.past.size <= 1024
    expect ends[1099].may_follow(older) == (missed <= 1024)
    expect ends[1099].has_forgotten(older) == (missed > 1024)
  }
}
