import ./plain { sample }

test "the palmed weight can level the balance, or tip it against the sacks" {
  pans = Pans { left: [:anise, :mace], right: [:saffron] }  // 6 against 9
  expect tip_of(sample, pans, Palm { brass: 2, side: :left }) == :right_sinks
  expect tip_of(sample, pans, Palm { brass: 3, side: :left }) == :level
  expect tip_of(sample, pans, Palm { brass: 4, side: :left }) == :left_sinks
  expect tip_of(sample, pans, Palm { brass: 3, side: :right }) == :right_sinks
}

test "a sack can be weighed against brass alone" {
  expect tip_of(sample, Pans { left: [:ginger], right: [] }, Palm { brass: 4, side: :right })
    == :level
}

test "each deal is listed once" {
  deals = all_deals()
  expect deals.size == 9 * 8 * 7 * 6 * 5 * 4
  expect Set.of(deals).size == deals.size
  expect deals.has(sample) and not deals.has([1, 2, 4, 5, 7, 1])
}
