// Numbers a log's reasons from 0, in the order that they're met.

import masks
import cpu/simd
import cpu/simd512

pub type Reason = u32
pub type Id = u32

// No two reasons have the same hash. Its highest bits choose a place among the `shortcuts`, which
// belongs to the first reason that chose it. Common reasons are met early, so nearly every call is
// found there without asking `ids`.
//
// A shortcut has the rest of the hash, and then the id. In a free one, the id's bits are all 1s.
pub type Alphabet {
  pub readonly reasons: List<Reason>,
  ids: Map<Reason, Id>,
  place_bits: PlaceBits,
  shortcuts: List<u32>,
}

type PlaceBits = Int where 1 <= it <= most_place_bits

const most_place_bits = 24
const places_per_reason = 16

pub fn Alphabet.new() -> Alphabet {
  Alphabet { reasons: [], ids: Map(), place_bits: 1, shortcuts: List.filled(2, no_id(1)) }
}

// Gives an id to each of the reasons that has none.
pub fn Alphabet.add(edit self, calls: [Reason]) {
  for reason in calls {
    if guess_id(@shortcuts, @place_bits, reason) < no_id(@place_bits) or @ids.has(reason) {
      continue
    }

    @ids[reason] = Id(@reasons.size)
    @reasons.push(reason)
    if @place_bits < most_place_bits and @shortcuts.size < places_per_reason * @reasons.size {
      @place_bits = min(@place_bits + 2, most_place_bits)
      @shortcuts = List.filled(1 << @place_bits, no_id(@place_bits))
      for id in 0..@reasons.size { @offer_shortcut(Id(id)) }
    } else {
      @offer_shortcut(Id(@reasons.size - 1))
    }
  }
}

// Writes each call's id. Returns the reasons that have none, and then what's written is of no use.
pub simd fn Alphabet.translate(self, calls: [Reason], edit ids: [Id]) -> List<Reason> {
  require ids.size == calls.size

  simd512.enable()
  simd.enable_gathers()
  place_bits = @place_bits
  shortcuts = @shortcuts[..1 << place_bits]
  var unknown = List<Reason>(), done = 0
  while done + 64 <= calls.size {
    run = calls[done..done + 64]
    var guesses = [Id(0); 64]
    for k in 0..64 { guesses[k] = guess_id(shortcuts, place_bits, run[k]) }
    ids[done..done + 64].copy_from(guesses)

    var missed = masks.bitmask_x64(k => guesses[k] >= no_id(place_bits))
    while missed != 0 {
      position = done + missed.trailing_zeros()
      ids[position] = @look_up(calls[position], edit unknown)
      missed &= missed - 1
    }

    done += 64
  }

  for position in done..calls.size { ids[position] = @look_up(calls[position], edit unknown) }
  unknown
}

inline fn Alphabet.look_up(self, reason: Reason, edit unknown: List<Reason>) -> Id {
  @ids.get(reason) else {
    unknown.push(reason)
    0
  }
}

fn Alphabet.offer_shortcut(edit self, id: Id) {
  hash = hash_of(@reasons[id])
  edit shortcut = @shortcuts[hash >> (32 - @place_bits)]
  if shortcut == no_id(@place_bits) and id < no_id(@place_bits) {
    shortcut = (hash <<% @place_bits) | id
  }
}

// Returns a reason's id if it has a shortcut, and otherwise `no_id` or more.
inline fn guess_id(shortcuts: [u32], place_bits: PlaceBits, reason: Reason) -> u32 {
  hash = hash_of(reason)
  shortcuts[hash >> (32 - place_bits)] ^ (hash <<% place_bits)
}

inline fn hash_of(reason: Reason) -> u32 { reason *% 0x9e37_79b1 }

inline fn no_id(place_bits: PlaceBits) -> u32 { (u32(1) << place_bits) - 1 }
