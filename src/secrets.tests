test "every order of the rulers is dealt about as often" {
  var counts = Map<List<Int>, Int>()
  for _ in 0..4_800 {
    counts.get_or_insert(shuffled_deal().rulers.map(it => it.stride), 0) += 1
  }

  expect counts.size == 24 and counts.all((_, count) => 120 <= count <= 280)
}
