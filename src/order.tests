import ./balance

test "every deal can fill every order" {
  // Which sack has which weight makes no difference, so the sorted deals stand for them all.
  deals = balance.all_deals().filter(weights => weights.is_sorted())
  expect deals.size == 84
  for weights in deals {
    var totals: List<Int> = [0]
    for weight in weights { totals.append(totals.map(total => total + weight)) }
    expect Order.all.all(order => totals.has(order.pounds))
  }
}

expect Set.of(Order.all.map(order => order.pounds)).size == Order.all.size
