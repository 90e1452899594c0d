fn version(generation: Size, id: u64 = 1) -> Version { Version { generation, id } }

fn update_to(generation: Size) -> Update {
  Update {
    parent: version(generation - 1),
    version: version(generation),
    changes: [],
    catalog: none,
  }
}

test "an update is redone whether or not some folder has finished it" {
  expect interrupted([update_to(5)], version(each(4, 5))) == update_to(5)
  expect interrupted([update_to(5), update_to(6)], version(5)) == update_to(6)
}

test "a journal from another time or another history is ignored" {
  expect interrupted([update_to(5)], version(each(3, 6))) is none
  expect interrupted([update_to(5)], version(each(4, 5), id: 2)) is none
}

test "a journal reads back only in its own store" (update: Update) {
  expect Update.decode(1, update.encode(1)) == update
  expect Update.decode(2, update.encode(1)) is none
}
