// Links comparisons into chains, wherever a side of one is written just as a side of another.
import graph { Graph }
import /src/algebra/rational { gaps_add }
import /src/syntax/derivation { Assumption }
import /src/syntax/expr { Expr }
import /src/syntax/truth { World }

// Says that one side is above the other, by the assumptions at `sources`.
pub data Chain { larger: Expr, smaller: Expr, sources: List<Size> }

pub spec fn Chain.holds_in(self, world: World) -> Bool {
  world.defines(@larger, :all)
    and world.defines(@smaller, :all)
    and world.value(@larger).sub(world.value(@smaller)).is_positive()
}

fn Chain.extend(edit self, next: Chain) {
  require @smaller == next.larger
  claim every world: World {
    if (old self).holds_in(world) and next.holds_in(world) { @holds_in(world) }
  } by {
    gaps_add(world.value(@larger), world.value(next.larger), world.value(next.smaller))
  }

  @smaller = next.smaller
  @sources.extend(next.sources)
}

// Returns the sides of a comparison with the larger one first, or none if it doesn't order them.
pub fn larger_and_smaller(assumption: Assumption) -> (Expr, Expr)? {
  match assumption.relation {
    :differs => none
    :above => (assumption.left, assumption.right)
    :below => (assumption.right, assumption.left)
  }
}

// A side is known by its position in `sides`.
pub type Order {
  pub readonly sides: List<Expr>,
  links: Map<(Int, Int), Chain>,  // by the larger side and the smaller
  downward: Graph,
  upward: Graph,
}

pub spec fn Order.holds_in(self, world: World) -> Bool {
  every _, link in @links { link.holds_in(world) }
}

pub fn Order.new(assumptions: [Assumption]) -> Order {
  claim every world: World {
    if world.meets_all(assumptions) { result.holds_in(world) }
  }

  var positions = Map<Expr, Int>(), links = Map<(Int, Int), Chain>()
  for at, assumption in assumptions {
    (larger, smaller) = larger_and_smaller(assumption) else continue
    upper = positions.get_or_insert(larger, positions.size)
    lower = positions.get_or_insert(smaller, positions.size)
    if not links.has((upper, lower)) {
      links[(upper, lower)] = Chain { larger, smaller, sources: [at] }
    }
  }

  downward = Graph.from_edges(positions.size, links.keys()) else panic("each end is a side")
  Order { sides: positions.keys(), links, upward: downward.reversed(), downward }
}

pub fn Order.sides_below(self, side: Int) -> List<Int> { beyond(@downward, side) }

pub fn Order.sides_above(self, side: Int) -> List<Int> { beyond(@upward, side) }

// allow(slow-guard): there's only one start to check
fn beyond(links: Graph, side: Int) -> List<Int> {
  links.reachable([side])[1..].map(each => Int(each))
}

fn Order.link(self, upper: Int, lower: Int) -> read Chain {
  @links.get((upper, lower)) else panic("each edge is a link")
}

// Returns a chain with the fewest links. `lower` has to be below `upper`.
pub fn Order.chain(self, upper: Int, lower: Int) -> Chain {
  claim every world: World {
    if @holds_in(world) { result.holds_in(world) }
  }

  path = @downward.shortest_path(upper, side => side == lower) else panic("the sides are linked")
  var chain = copy @link(path[0], path[1])
  for at in 2..path.size { chain.extend(@link(path[at - 1], path[at])) }
  chain
}

// Returns a chain that leads from a side back to itself, if there is one.
pub fn Order.circle(self) -> Chain? {
  _ = @downward.reverse_toposort() catch cycle { return @chain(cycle.nodes[0], cycle.nodes[0]) }
  none
}
