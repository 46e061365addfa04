// The log's reasons, compressed, in a form that counts a reason in any range without reading the
// range. It's a wavelet tree in the shape of the Huffman code.
//
// Each node has a digit for each call that passes through it, in the log's order, which says the
// branch that the call takes. So a range of calls is a range of the root's digits, and the calls in
// it that take one branch are a range of that child's digits, found by two ranks.

import ./code { Code, Leaf, Node, NodeIndex, Reason }
import ./digits { Digit, Digits, Draft, Word, low_bits }

pub data Tally { reason: Reason, count: Int }

// All the nodes' digits are in one row, with the root's first. A digit's rank in that row, plus its
// branch's offset, is a position among the child's digits.
pub type Sequence { digits: Digits, offsets: List<[Int; 4]> }

// A range of one node's digits.
type Span { node: NodeIndex, from: Size, to: Size }

// The log is stored this many calls at a time, so that the work on them stays in the cache.
const batch_size = 1 << 16

// The code has to be the one for this log, here and in each method.
pub fn Sequence.new(log: [Reason], code: Code) -> Sequence {
  var starts = List<Size>.filled(code.nodes.size, 0), size = 0
  for index, node in reverse code.nodes {
    starts[index] = size
    size += node.calls
  }

  var draft = Draft.new(size), ends = copy starts
  for calls in log.chunks(batch_size) { store(calls, code, edit draft, edit ends) }
  row = draft.finish()

  offsets = List.filled_by(code.nodes.size, index => {
    var by_digit = [0; 4]
    for digit, child in code.nodes[index].children {
      if child is some(below) {
        by_digit[digit] = starts[below] - row.rank(digit, starts[index])
      }
    }

    by_digit
  })

  Sequence { digits: row, offsets }
}

// Returns those of the candidates that have more than `cutoff` of the calls `from..to`.
//
// The candidates go down the tree together, so that their waits for memory overlap. One is dropped
// as soon as its branch has too few calls.
pub simd fn Sequence.verify(
  self,
  code: Code,
  candidates: [Leaf],
  from: Size,
  to: Size,
  cutoff: Size,
) -> List<Tally> {
  var found = List<Tally>()
  var walks = candidates.map(leaf => (leaf, Span { node: code.root(), from, to }))
  while not walks.is_empty() {
    var kept = 0
    for index in 0..walks.size {
      (leaf, span) = walks[index]
      digit = code.nodes[span.node].branch_to(leaf)
      if @follow(code, span, digit, cutoff, edit found) is some(next) {
        walks[kept] = (leaf, next)
        kept += 1
      }
    }

    walks.truncate(kept)
  }

  found
}

// Returns every reason that has more than `cutoff` of the calls `from..to`, with no candidates to
// go by. It follows each branch that has enough calls.
pub simd fn Sequence.search(self, code: Code, from: Size, to: Size, cutoff: Size) -> List<Tally> {
  var found = List<Tally>(), spans: List<Span> = [Span { node: code.root(), from, to }], done = 0
  while done < spans.size {
    span = spans[done]
    done += 1
    for digit in 0..4 {
      if @follow(code, span, digit, cutoff, edit found) is some(next) { spans.push(next) }
    }
  }

  found
}

// Starts to fetch the memory for the first step of counting the calls `from..to`.
pub fn Sequence.prefetch(self, from: Size, to: Size) {
  @digits.prefetch(from)
  @digits.prefetch(to)
}

pub fn Sequence.size_in_bytes(self) -> Int { @digits.size_in_bytes() + 32 * @offsets.size }

// Goes down a branch if more than `cutoff` of the span's calls take it. It returns their span in
// the child, or if the branch is a leaf, adds its reason to `found`.
inline fn Sequence.follow(
  self,
  code: Code,
  span: Span,
  digit: Digit,
  cutoff: Size,
  edit found: List<Tally>,
) -> Span? {
  before = @digits.rank(digit, span.from)
  count = @digits.rank(digit, span.to) - before
  if count <= cutoff { return none }

  node = code.nodes[span.node]
  child = node.children[digit] else {
    found.push(Tally { reason: code.reasons[node.firsts[digit]], count })
    return none
  }

  from = @offsets[span.node][digit] + before
  @digits.prefetch(from)
  @digits.prefetch(from + count)
  Span { node: child, from, to: from + count }
}

// Adds the calls' digits to each node that they pass through. `ends` has where each node's next
// digit goes.
simd fn store(calls: [Reason], code: Code, edit draft: Draft, edit ends: [Size]) {
  var waiting: List<(NodeIndex, List<Leaf>)> = [(code.root(), code.leaves_of(calls))]
  while waiting.pop() is some((index, leaves)) {
    node = code.nodes[index]
    var words = List<Word>()
    for run in leaves.chunks(64) {
      word = branches_taken(node, run)
      draft.write(ends[index], word)
      ends[index] += run.size
      words.push(word)
    }

    for digit, child in node.children {
      below = child else continue
      passed = with_digit(leaves, words, digit)
      if not passed.is_empty() { waiting.push((below, passed)) }
    }
  }
}

inline fn branches_taken(node: Node, leaves: [Leaf]) -> Word {
  require leaves.size <= 64

  var word = Word { low: 0, high: 0 }
  for k, leaf in leaves {
    digit = node.branch_to(leaf)
    word.low |= u64(digit & 1) << k
    word.high |= u64(digit >> 1) << k
  }

  word
}

// Returns the leaves that have this digit in `words`, in order.
inline fn with_digit(leaves: [Leaf], words: [Word], digit: Digit) -> List<Leaf> {
  var passed = List<Leaf>()
  for index, word in words {
    start = 64 * index
    var matches = word.matches(digit) & low_bits(leaves.size - start)
    while matches != 0 {
      passed.push(leaves[start + matches.trailing_zeros()])
      matches &= matches - 1
    }
  }

  passed
}
