// Puts instructions in the order that control flows through them, wherever they are in the file.
import graph { Graph, UnionFind }
import ./firmware { Instruction }
import ./flow

// Returns each instruction's rank. It comes after all that lead to it, except by going back around
// a loop, and a whole loop comes before the code that it leads out to.
pub fn ranks(code: [Instruction]) -> List<Size> {
  steps = Graph.filled_by(code.size, (edges, pc) => {
    flow.for_each_next(code[pc], pc, next => edges.add(next))
  })

  sources = steps.reversed()
  everywhere = List.filled_by(code.size, pc => pc)

  // A step goes back around a loop if a depth-first search finishes with its source first. Without
  // those, this is the file's order, except that what leads to an instruction is put before it.
  finished = positions(steps.postorder(everywhere))
  onward = sources.filter_edges((pc, source) => finished[source.target] > finished[pc])
  order = onward.postorder(everywhere)

  position = positions(order)
  gathered = gather_loops(order.map(pc => sources.successors(pc).map(from => Int(position[from]))))
  position.map(at => gathered[at])
}

// Returns a new position for each node, so that nothing comes between the nodes of a loop. The head
// of a loop is a node that has a source after it, and its body is what leads there.
fn gather_loops(sources: [List<Int>]) -> List<Size> {
  // Inner loops are found first, and then count as their heads. A set's root is its lowest number.
  var loops = UnionFind.new(), bodies = List.filled(sources.size, List<Int>())
  for head in reverse 0..sources.size {
    var pending = copy sources[head]
    while pending.pop() is some(node) {
      member = loops.find(node)
      if member <= head { continue }
      _ = loops.union(head, member)
      bodies[head].push(member)
      pending.extend(sources[member])
    }
  }

  // This lists them from last to first, each head after its body.
  tree = Graph.of_lists(bodies).with_sorted_edges((a, b) => a > b)
  outermost = List.filled_by(sources.size, node => node).filter(node => loops.find(node) == node)

  // allow(slow-guard): The starts are checked once, and the search visits them all anyway.
  positions(tree.postorder(outermost.reversed()).reversed())
}

// Returns where each number is in an order that has them all.
fn positions(order: [u32]) -> List<Size> {
  var found = List<Size>.filled(order.size, 0)
  for at, node in order { found[node] = at }

  found
}
