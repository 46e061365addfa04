// A Huffman code for a log's reasons, as a tree with four branches at each node. Common reasons are
// near the root, so they take the fewest digits to store and the fewest steps to count. Four
// branches take half as many steps as two would, and each step waits for memory.

import ./digits { Digit }

pub type Reason = u32

// A reason's place among the tree's leaves, from left to right. The leaves under a branch have
// consecutive numbers, so a leaf's path is found by comparing, and has no limit on its length.
pub type Leaf = u32

pub type NodeIndex = u32

// A branch with no child node is the leaf `firsts[digit]`, or else is unused and has no calls.
pub data Node { firsts: [Leaf; 4], children: [NodeIndex?; 4], calls: Size }

// Each node comes after its children, so the root is the last.
pub type Code {
  pub readonly nodes: List<Node>,
  pub readonly reasons: List<Reason>,
  leaves: Map<Reason, Leaf>,
}

// What hangs from a branch while the tree is being built.
type Subtree { top: Top, calls: Size, leaf_count: Size }
type Top = unused | leaf(Reason) | node(NodeIndex)

pub fn Code.new(log: [Reason]) -> Code {
  families = join_rarest(rarest_first(log))
  root = joined(families, families.size - 1)
  var nodes = List<Node>(), reasons = List<Reason>.filled(root.leaf_count, 0)
  var first_leaves = List<Leaf>.filled(families.size, 0)

  // Leaves are numbered from the root down, since a node's first is only known from its parent.
  for index, family in reverse families {
    var node = Node { firsts: [0; 4], children: [none; 4], calls: joined(families, index).calls }
    var next = first_leaves[index]
    for digit, subtree in family {
      node.firsts[digit] = next
      match subtree.top {
        :unused => {}
        :leaf(reason) => reasons[next] = reason
        :node(child) => {
          node.children[digit] = child
          first_leaves[child] = next
        }
      }

      next += Leaf(subtree.leaf_count)
    }

    nodes.push(node)
  }

  nodes.reverse()
  var leaves = Map<Reason, Leaf>()
  for leaf, reason in reasons { leaves[reason] = Leaf(leaf) }
  Code { nodes, reasons, leaves }
}

pub fn Code.root(self) -> NodeIndex { NodeIndex(@nodes.size - 1) }

// Translates a part of the log that the code was made for.
pub fn Code.leaves_of(self, calls: [Reason]) -> List<Leaf> {
  calls.map(reason => @leaves.get(reason) else panic("the code has each reason of its log"))
}

// The Map's share is an estimate.
pub fn Code.size_in_bytes(self) -> Int { 56 * @nodes.size + 4 * @reasons.size + 16 * @leaves.size }

// Returns the branch that leads to a leaf under this node. Unused branches come first, and have the
// same first leaf as the next one, so they're passed over.
pub inline fn Node.branch_to(self, leaf: Leaf) -> Digit {
  Int(leaf >= @firsts[1]) + Int(leaf >= @firsts[2]) + Int(leaf >= @firsts[3])
}

// Returns a subtree for each reason, after as many unused ones as let every node have four
// branches.
fn rarest_first(log: [Reason]) -> List<Subtree> {
  var counts = Map<Reason, Int>()
  for reason in log { counts.increment(reason) }

  var subtrees = counts.map((reason, calls) => Subtree { top: :leaf(reason), calls, leaf_count: 1 })
  padded_size = 1 + max(subtrees.size - 1, 1).round_up(3)
  subtrees.grow_to(padded_size, Subtree { top: :unused, calls: 0, leaf_count: 0 })
  subtrees.sort_by_int(subtree => subtree.calls)
  subtrees
}

// Joins the four rarest subtrees until one is left, and returns each node's four. Nodes are made in
// order of their calls, so the rarest subtree is always the next leaf or the next node.
fn join_rarest(leaves: [Subtree]) -> List<[Subtree; 4]> {
  var families = List<[Subtree; 4]>(), next_leaf = 0, next_node = 0
  for _ in 0..leaves.size / 3 {
    var family = [leaves[0]; 4]
    for edit member in family {
      node = if next_node < families.size { joined(families, next_node) } else { none }
      if node is some(rarest)
          and (next_leaf == leaves.size or rarest.calls < leaves[next_leaf].calls) {
        member = rarest
        next_node += 1
      } else {
        member = leaves[next_leaf]
        next_leaf += 1
      }
    }

    families.push(family)
  }

  families
}

fn joined(families: [[Subtree; 4]], index: Size) -> Subtree {
  Subtree {
    top: :node(NodeIndex(index)),
    calls: families[index].sum(member => member.calls),
    leaf_count: families[index].sum(member => member.leaf_count),
  }
}
