// Finds the jobs whose margins could take what a goal needs. A job grows on the supposition that
// all of the purchases and earlier jobs will come in, but a claim takes the stock that's there now.
import ./margins
import ./planner { Node, Order }

// Only a try can show whether the margin of a job that's `in_doubt` would cost a goal anything.
pub type Risk = safe | in_doubt | depends_on_purchase

// The risk of each node's job. The nodes have the stock that their trials call for.
pub fn risks(nodes: [Node], least: [Order]) -> List<Risk> {
  var is_bought = List.filled(nodes.size, false)
  for order in least { is_bought[order.node] = order.scale is none }

  // A job may not get done if it's held, or there's too little of an input for all that's asked of
  // it. More of such an input may also let a job start, and so take a newer goal's stock.
  var is_unsure = margins.room_left(nodes, least).map(mg => mg < 0)
  for order in least {
    if nodes[order.node].recipe is some(recipe) and recipe.is_held {
      is_unsure[order.node] = true
      for feed in recipe.feeds {
        if nodes[feed.node].recipe is not none { is_unsure[feed.node] = true }
      }
    }
  }

  depends = with_later_jobs(nodes, least, is_bought)
  is_in_doubt = with_later_jobs(nodes, least, is_unsure)
  List.filled_by(nodes.size, at => {
    if depends[at] { :depends_on_purchase } else if is_in_doubt[at] { :in_doubt } else { :safe }
  })
}

// Also marks the product of each job that has a marked input. The orders are last step first.
fn with_later_jobs(nodes: [Node], orders: [Order], take marks: List<Bool>) -> List<Bool> {
  for order in reverse orders {
    recipe = nodes[order.node].recipe else continue
    if recipe.feeds.any(feed => marks[feed.node]) { marks[order.node] = true }
  }

  marks
}

// A try works out what's on course twice, and that walks the routes many times for each goal. This
// many take about as long as the largest board does.
pub fn max_tries(nodes: [Node], goal_count: Size) -> Int {
  route_size = nodes.sum(node => 1 + (node.recipe?.feeds.size else 0))
  2_000_000 / max(route_size * (goal_count + 1), 1)
}
