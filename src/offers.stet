// Finds the jobs whose margins could take what a goal needs. A job grows on the supposition that
// all of the purchases and earlier jobs will come in, but a claim takes the stock that's there now.
import ./planner { Node, Order }

// Whether each material is to be bought, or is made by a job that depends on a purchase.
pub fn depend_on_purchases(nodes: [Node], orders: [Order]) -> List<Bool> {
  var is_bought = List.filled(nodes.size, false)
  for order in orders { is_bought[order.node] = order.scale is none }

  with_later_jobs(nodes, orders, is_bought)
}

// Also marks the product of each job that has a marked input. The orders are last step first.
fn with_later_jobs(nodes: [Node], orders: [Order], take marks: List<Bool>) -> List<Bool> {
  for order in reverse orders {
    recipe = nodes[order.node].recipe else continue
    if recipe.feeds.any(feed => marks[feed.node]) { marks[order.node] = true }
  }

  marks
}
