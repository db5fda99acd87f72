// Lemmas for the claims in margins.stet.
part of margins

proof fn less_takes_less(less: Int, more: Int, parts: Int, total_parts: Int) {
  require less <= more, parts > 0, total_parts > 0
  claim (less * parts).ceil_div(total_parts) <= (more * parts).ceil_div(total_parts)
}

proof fn same_trials(nodes: [Node], a: [Order], b: [Order], at: Int) {
  require a.size == b.size,
    every i in 0..a.size { a[i].node == b[i].node and a[i].scale == b[i].scale }
  claim for_trials(nodes, a, at) == for_trials(nodes, b, at)

  if a.size > 0 { same_trials(nodes, a[..a.size - 1], b[..b.size - 1], at) }
}

// What a plan does is what one of its orders does, together with the others.
proof fn split_off(nodes: [Node], orders: [Order], turn: Int, at: Int) {
  require 0 <= turn < orders.size

  spec others = orders[..turn] + orders[turn + 1..]
  claim taken(nodes, orders, at)
    == taken(nodes, others, at) + outcome.takes(nodes, orders[turn], at)
  claim outcome.given(nodes, orders, at)
    == outcome.given(nodes, others, at) + outcome.gives(nodes, orders[turn], at)
  claim for_trials(nodes, orders, at)
    == max(for_trials(nodes, others, at), outcome.for_order(nodes, orders[turn], at))
}

// A job that grows takes more only where there's room, and what it takes counts toward its own
// trial.
proof fn take_more(
  recipe: Recipe,
  least: Int,
  scale: Int,
  room: [Int],
  is_bought: [Bool],
  at: Int,
) {
  require least <= scale, 0 <= at < room.size, room.size == is_bought.size
  require every i in 0..recipe.feeds.size, j in 0..i {
    recipe.feeds[i].node != recipe.feeds[j].node
  }

  require every feed in recipe.feeds { fits(recipe, feed, least, scale, room, is_bought) }

  spec before = intake(recipe, least, at)
  spec after = intake(recipe, scale, at)
  claim before <= after and (is_bought[at] or after <= max(before, room[at]))
  claim outcome.for_feeds(recipe.feeds, recipe.total_parts, scale, at)
    == max(outcome.for_feeds(recipe.feeds, recipe.total_parts, least, at) - (after - before), 0)

  if recipe.feeds.find_where(feed => feed.node == at) is some(i) {
    less_takes_less(least, scale, recipe.feeds[i].parts, recipe.total_parts)
  }
}
