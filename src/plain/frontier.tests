test "tying joins two pieces, and then closes their loop" {
  scale: Scale = each(3..=5)
  var row = List.filled(packed.words_for(scale, 200), u64(0))
  pair(edit row, scale, 0, 199)
  pair(edit row, scale, 7, 8)
  expect not tie(edit row, scale, 199, 7)
  expect partner(row, scale, 0) == 8 and partner(row, scale, 8) == 0
  expect tie(edit row, scale, 8, 0)
  expect row.all(word => word == 0)
}

type Word = Int where 0 <= it <= 3

test "the table acts as a short list of different rows does" (batches: List<List<(Word, Word)>>) {
  var rows = Table.new(2, 7)
  for batch in batches {
    var model = List<List<u64>>()
    rows.clear()
    for (first, second) in batch {
      row: List<u64> = [u64(first) << 62, u64(second)]
      if model.find(row) is some(number) {
        expect rows.add(row) == :known(number)
      } else if model.size == 7 {
        expect rows.add(row) == :full
      } else {
        expect rows.add(row) == :new
        model.push(row)
      }
    }

    expect rows.size == model.size
    for number, row in model { expect rows.row(number) == row }
  }
}
