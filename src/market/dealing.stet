// Starts a game, and draws its order of play, orders and weights.
part of market

pub fn Market.start(edit self, edit tx: Tx, id: ClientId) {
  table_name = @waiting_table_of(id)
  edit room = @rooms.at_to_edit(table_name)
  if room.members.size < min_merchants { fail Refusal.too_few }
  names = shuffled(room.names())
  orders = shuffled(copy Order.all)
  room.game = Game.new(names, deal(), orders[..game.order_count(names.size)])
  @tell_table(
    edit tx,
    table_name,
    words.opening(names, game.order_count(names.size), @turn_seconds),
  )
  @hand_out_keys(edit tx, table_name)
  @follow_up(edit tx, table_name, 0)
}

fn deal() -> Weights {
  claim balance.is_deal(result)

  weights = shuffled<Weight>([1, 2, 3, 4, 5, 6, 7, 8, 9])
  proof permutation_distinct<Weight, Weight>(weights, [1, 2, 3, 4, 5, 6, 7, 8, 9], weight => weight)
  [weights[0], weights[1], weights[2], weights[3], weights[4], weights[5]]
}

// Each shuffle has a seed of its own, so that one which players see says nothing about another.
fn shuffled<T>(take items: List<T>) -> List<T> {
  claim is_permutation(result, old items)

  var rng = random.new(Random.below(Int.max_value()))
  rng.shuffle(edit items)
  items
}
