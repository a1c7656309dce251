test "a record reads back as the goblin that was stored" (one: Goblin) {
  var record = [u8(0); record_size]
  store(one, edit record)
  expect load(record) == one
}

test "a record with an unknown clan or trade is refused" {
  var record = [u8(0); record_size]
  record[each(24, 25)] = 8
  expect load(record) is none
}
