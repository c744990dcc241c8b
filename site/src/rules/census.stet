// Counts the trees that fit a chronicle when there's no gossip.
import ./chronicle { Chronicle }

// A chronicle only limits the order of succession, and any shape of tree can be filled in any
// order.
pub fn count_trees(chronicle: Chronicle) -> Int {
  count_shapes(chronicle.size) * count_orders(chronicle)
}

// These are the Catalan numbers.
fn count_shapes(size: Int) -> Int {
  var shapes = 1
  for step in 1..size { shapes = shapes * (4 * step - 2) / (step + 1) }
  shapes
}

// Someone uncrowned can be anywhere behind the last monarch whom they lived to see. This builds the
// line from the last reign backward, and counts the gaps that each of them could go into.
fn count_orders(chronicle: Chronicle) -> Int {
  var orders = 1, gaps = 0
  for _, reign in reverse chronicle.reigns() {
    gaps += 1
    is_current = reign.last == chronicle.deaths.size
    living = if is_current { chronicle.survivors().size - 1 } else { 0 }
    for _ in 0..reign.last - reign.first + living {
      orders *= gaps
      gaps += 1
    }
  }

  orders
}
