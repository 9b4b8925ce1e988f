test "a join makes one piece of two, and then closes their loop" {
  var table = Table.new<u8>(200, 1), hash: u32 = 0
  expect not table.join(0, 1, 198, edit hash)
  expect table.row(0)[0] == 199 and table.row(0)[199] == 0 and table.row(0)[198] == 1
  before = (table, hash)
  expect table.join(0, 199, 0, edit hash)
  expect (table, hash) == before
}

type Small = u32 where it < 6

test "a row stays a pairing, and equal rows have equal hashes" (joins: List<(Small, Small, Bool)>) {
  var table = Table.new<u16>(6, 2), hash: u32 = 0, hashes = Map<List<u16>, u32>()
  table.copy_row(0, 1)
  for (a, b, is_swap) in joins {
    if a == b { continue }
    before = copy table.row(1)
    _ = table.join(1, a, if is_swap { swap_target(before, a, b) } else { b }, edit hash)
    row = table.row(1)
    expect u32(row[a]) == if is_swap and u32(before[a]) != b { u32(before[b]) } else { b }
    for slot, partner in row { expect Int(row[partner]) == slot and Int(partner) != slot }
    expect hashes.get_or_insert(row, hash) == hash
  }

  expect table.row(0) == [1, 0, 3, 2, 5, 4]
}
