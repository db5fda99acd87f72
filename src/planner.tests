fn made(supply: Int, estimate: Yield, inputs: [(Size, Parts)]) -> Node {
  feeds = inputs.map(((node, parts)) => Feed { node, parts })
  Node {
    supply,
    recipe: Box.of(Recipe { estimate, feeds, total_parts: feeds.sum(feed => feed.parts) }),
  }
}

test "stock of an intermediate shrinks the jobs before it" {
  nodes = [Node { supply: 100 }, made(250, 50, [(0, 1)]), made(0, 80, [(1, 1)])]
  expect plan(nodes, [0, 0, 800]) == [
    Order { node: 2, shortfall: 800, scale: 1_000 },
    Order { node: 1, shortfall: 750, scale: 1_500 },
    Order { node: 0, shortfall: 1_400, scale: none },
  ]
}

test "a hopeless route asks for the largest run, and doesn't overflow" {
  nodes =
    List.filled_by(50, i => if i == 0 { Node { supply: 0 } } else { made(0, 0.01, [(i - 1, 1)]) })
  orders = plan(nodes, List.filled(50, max_mg))
  expect orders.count(order => order.scale == max_mg) == 49
}

type Small = Int where 0 <= it <= 300
type SmallParts = Int where 0 <= it <= 5

// `parts` has the proportion of each earlier material that goes into this one.
data Sketch { supply: Small, wanted: Small, estimate: Yield, parts: [SmallParts; 5] }
  where estimate >= 5

type Sketches = List<Sketch> where it.size <= 6

fn nodes_of(sketches: [Sketch]) -> List<Node> {
  List.filled_by(sketches.size, at => {
    Sketch { supply, wanted, estimate, parts } = sketches[at]
    var inputs = List<(Size, Parts)>()
    for i in 0..at {
      if parts[i] > 0 { inputs.push((i, parts[i])) }
    }

    node = if inputs.is_empty() { Node { supply } } else { made(supply, estimate, inputs) }
    Node { ..node, wanted }
  })
}

// The lab's side of a plan: it buys, and runs each job at exactly its estimated yield. Returns the
// stock afterward, or none if a job lacked an input.
fn carry_out(nodes: [Node], orders: [Order]) -> List<Int>? {
  var stock = nodes.map(node => Int(node.supply))
  for order in reverse orders {
    recipe = nodes[order.node].recipe else {
      stock[order.node] += order.shortfall
      continue
    }

    scale = try order.scale
    for feed in recipe.feeds {
      stock[feed.node] -= (scale * feed.parts + recipe.total_parts - 1) / recipe.total_parts
      if stock[feed.node] < 0 { return none }
    }

    stock[order.node] += scale * recipe.estimate.units / 10_000
  }

  stock
}

test "a plan reaches each wanted amount, with nothing over of what it orders" (sketches: Sketches) {
  (nodes, wanted) = (nodes_of(sketches), sketches.map(sketch => Int(sketch.wanted)))
  orders = plan(nodes, wanted)
  stock = carry_out(nodes, orders) else panic("a job lacked an input")
  for at, amount in wanted { expect stock[at] >= amount }
  for order in orders { expect stock[order.node] == wanted[order.node] }
}

test "a short material is divided between two branches that meet again" {
  nodes = [
    Node { supply: 50 },
    made(50, 100, [(0, 1)]),
    made(0, 100, [(0, 1)]),
    Node { ..made(0, 100, [(1, 1), (2, 1)]), wanted: 200 },
  ]
  expect on_course(nodes, [3]).amounts == [0, 0, 0, 100]
}

test "no more is on course than the largest run would give" {
  nodes = [Node { supply: 2 * max_mg }, Node { ..made(0, 50, [(0, 1)]), wanted: max_mg }]
  expect on_course(nodes, [1]).amounts == [0, max_mg / 2]
}

test "a held job ends the plan, and only the stock of its product is on course" {
  var nodes = [Node { supply: 0 }, made(100, 50, [(0, 1)]), made(7, 50, [(1, 1)])]
  nodes[2].wanted = 107
  if edit nodes[2].recipe is some(recipe) { recipe.hold() }
  expect plan(nodes, [0, 0, 107]) == [Order { node: 2, shortfall: 100, scale: 200 }]
  expect on_course(nodes, [2]).amounts == [0, 0, 7]
}

fn is_made_without_buying(nodes: [Node], amounts: [Int]) -> Bool {
  jobs = plan(nodes, amounts).filter(order => order.scale is not none)
  stock = carry_out(nodes, jobs) else return false
  every at in 0..nodes.size { stock[at] >= amounts[at] }
}

test "what's on course can be made, and a milligram more can't" (
  sketches: Sketches,
  is_reversed: Bool,
) {
  nodes = nodes_of(sketches)
  var goals: List<Size> = List.filled_by(nodes.size, node => node)
  if is_reversed { goals.reverse() }
  amounts = on_course(nodes, goals).amounts
  expect is_made_without_buying(nodes, amounts)

  var so_far = List.filled(nodes.size, 0)
  for node in goals {
    wanted = sketches[node].wanted
    expect amounts[node] <= wanted
    so_far[node] = amounts[node] + 1
    expect amounts[node] == wanted or not is_made_without_buying(nodes, so_far)
    so_far[node] = amounts[node]
  }
}
