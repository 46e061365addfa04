// Numbers a log's reasons from 0, in the order that they're met.

pub type Reason = u32
pub type Id = u32

// `shortcuts` has a place for each hash, which belongs to the first reason that had that hash.
// Common reasons are met early, so nearly every call is found there without asking `ids`.
pub type Alphabet {
  pub readonly reasons: List<Reason>,
  ids: Map<Reason, Id>,
  hash_bits: Int where 1 <= it <= most_hash_bits,
  shortcuts: List<Shortcut>,
}

// A place that no reason has claimed holds a copy of the first reason's, which can't be wrong.
type Shortcut { reason: Reason, id: Id }

const places_per_reason = 16
const most_hash_bits = 24

pub fn Alphabet.new(first: Reason) -> Alphabet {
  shortcuts = List.filled(2, Shortcut { reason: first, id: 0 })
  Alphabet { reasons: [first], ids: Map.of_pairs([(first, Id(0))]), hash_bits: 1, shortcuts }
}

// Gives an id to each of the reasons that has none.
pub fn Alphabet.add(edit self, calls: [Reason]) {
  for reason in calls {
    if @shortcuts[place_of(reason, @hash_bits)].reason == reason or @ids.has(reason) { continue }
    @ids[reason] = Id(@reasons.size)
    @reasons.push(reason)
    if @hash_bits < most_hash_bits and @shortcuts.size < places_per_reason * @reasons.size {
      @hash_bits += 1
      @shortcuts = List.filled(1 << @hash_bits, Shortcut { reason: @reasons[0], id: 0 })
      for id in 0..@reasons.size { @offer_shortcut(Id(id)) }
    } else {
      @offer_shortcut(Id(@reasons.size - 1))
    }
  }
}

// Writes each call's id. Returns the reasons that have none, whose calls are skipped.
pub simd fn Alphabet.translate(self, calls: [Reason], edit ids: [Id]) -> List<Reason> {
  require ids.size == calls.size

  var unknown = List<Reason>()
  for position, reason in calls {
    shortcut = @shortcuts[place_of(reason, @hash_bits)]
    if shortcut.reason == reason {
      ids[position] = shortcut.id
    } else if @ids.get(reason) is some(id) {
      ids[position] = id
    } else {
      unknown.push(reason)
    }
  }

  unknown
}

fn Alphabet.offer_shortcut(edit self, id: Id) {
  reason = @reasons[id]
  place = place_of(reason, @hash_bits)
  if place_of(@shortcuts[place].reason, @hash_bits) != place {
    @shortcuts[place] = Shortcut { reason, id }
  }
}

inline fn place_of(reason: Reason, hash_bits: Int) -> Size {
  require 1 <= hash_bits <= most_hash_bits

  Size((u64(reason) *% 0x9e37_79b9_7f4a_7c15) >> (64 - hash_bits))
}
