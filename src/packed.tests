expect words_for(1, 32) == 1 and words_for(1, 33) == 2 and words_for(3, 0) == 0

test "the fields act as a plain list does" (scale: Scale, writes: List<(u8, u32)>) {
  var words = List.filled(words_for(scale, 70), u64(0)), model = List.filled(70, 0)
  for (place, bits) in writes {
    index = Int(place) % 70
    model[index] = Int(bits) % (1 << (1 << scale))
    set(edit words, scale, index, model[index])
  }

  for index, value in model { expect get(words, scale, index) == value }
}

test "an update changes just its own fields" (scale: Scale, from: u8, count: u8) {
  var words = List.filled(words_for(scale, 512), u64(0))
  (start, end) = (Int(from), Int(from) + Int(count))
  update(edit words, scale, start, end, word => ~word)
  for index in 0..512 {
    expect get(words, scale, index) == if start <= index < end { Int(mask(scale)) } else { 0 }
  }
}
