// Numbers a log's reasons from 0, in the order that they're met.

part proofs/alphabet

import masks
import cpu/simd
import cpu/simd512

pub type Reason = u32
pub type Id = u32

// Common reasons are met early, so nearly every call is found among the `shortcuts`, without asking
// `ids`.
pub type Alphabet { pub readonly reasons: List<Reason>, ids: Map<Reason, Id>, shortcuts: Shortcuts }
  where reasons.size == ids.size <= 1 << 32
  claim every id, reason in @reasons { @ids.get(reason) is some(found) and found == id }
  claim every reason, id in @ids { id < @reasons.size and @reasons[id] == reason }
  claim @shortcuts.agree_with(@reasons)

// No two reasons have the same hash. Its highest bits choose a place, which belongs to the first
// reason that chose it.
//
// A shortcut has the rest of the hash, and then the id. In a free one, the id's bits are all 1s.
type Shortcuts { place_bits: PlaceBits, places: List<u32> } where places.size == 1 << place_bits

type PlaceBits = Int where 1 <= it <= most_place_bits

const most_place_bits = 24
const places_per_reason = 16

pub spec fn are_distinct(reasons: [Reason]) -> Bool {
  every later in 0..reasons.size {
    every earlier in 0..later { reasons[earlier] != reasons[later] }
  }
}

// Whether these are the ids of these calls.
pub spec fn are_ids_of(ids: [Id], calls: [Reason], reasons: [Reason]) -> Bool {
  ids.size == calls.size and every k in 0..ids.size { is_id_of(ids[k], calls[k], reasons) }
}

pub spec fn is_id_of(id: Id, reason: Reason, reasons: [Reason]) -> Bool {
  id < reasons.size and reasons[id] == reason
}

pub spec fn Alphabet.knows(self, reason: Reason) -> Bool { @ids.has(reason) }

// Whether this has all that an earlier alphabet had, with the same ids.
pub spec fn Alphabet.extends(self, earlier: Alphabet) -> Bool {
  earlier.reasons.is_prefix_of(@reasons)
    and every reason: Reason { @knows(reason) or not earlier.knows(reason) }
}

pub fn Alphabet.new() -> Alphabet {
  Alphabet { reasons: [], ids: Map(), shortcuts: Shortcuts.new(1, []) }
}

// Gives an id to each of the reasons that has none.
pub fn Alphabet.add(edit self, calls: [Reason]) {
  claim @extends(old self) and every reason in calls { @knows(reason) }

  for done, reason in calls {
    invariant @extends(old self) and every k in 0..done { @knows(calls[k]) }

    proof guess_is_right(@shortcuts, @reasons, reason)
    if @shortcuts.guess(reason) >= no_id(@shortcuts.place_bits) and not @ids.has(reason) {
      @add_new(reason)
    }
  }
}

// Writes each call's id. Returns the reasons that have none, and then what's written is of no use.
pub simd fn Alphabet.translate(self, calls: [Reason], edit ids: [Id]) -> List<Reason> {
  require ids.size == calls.size
  claim every k in 0..calls.size { @has_translated(calls[k], ids[k], result) }
  claim every reason in result { not @knows(reason) and calls.has(reason) }

  simd512.enable()
  simd.enable_gathers()
  var unknown = List<Reason>(), done = 0
  while done + 64 <= calls.size {
    invariant 0 <= done <= calls.size
      and every k in 0..done { @has_translated(calls[k], ids[k], unknown) }

    var missed = @guess_each(calls[done..done + 64], edit ids[done..done + 64])
    while missed != 0 {
      invariant every k in 0..done + 64 {
        has_bit(missed, k - done) or @has_translated(calls[k], ids[k], unknown)
      }

      invariant every reason in unknown { not @knows(reason) and calls.has(reason) }

      position = done + masks.first_set_bit(missed)
      ids[position] = @look_up(calls[position], edit unknown)
      missed = masks.clear_first_set_bit(missed)
    }

    done += 64
  }

  for position in done..calls.size {
    invariant every k in 0..position { @has_translated(calls[k], ids[k], unknown) }

    ids[position] = @look_up(calls[position], edit unknown)
  }

  unknown
}

pub spec fn Alphabet.has_translated(self, reason: Reason, id: Id, unknown: [Reason]) -> Bool {
  if @knows(reason) { is_id_of(id, reason, @reasons) } else { unknown.has(reason) }
}

fn Alphabet.add_new(edit self, reason: Reason) {
  proved require not @knows(reason)
  claim @extends(old self) and @knows(reason)

  id = Id(@reasons.size)
  @ids[reason] = id
  @reasons.push(reason)
  place_bits = @shortcuts.place_bits
  if place_bits < most_place_bits and @shortcuts.places.size < places_per_reason * @reasons.size {
    @shortcuts = Shortcuts.new(min(place_bits + 2, most_place_bits), @reasons)
  } else {
    @shortcuts.offer(@reasons, id)
  }
}

// Writes the ids of the 64 calls that have shortcuts, and returns a bit for each that hasn't.
inline fn Alphabet.guess_each(self, calls: [Reason], edit ids: [Id]) -> u64 {
  require calls.size == 64, ids.size == 64
  claim every k in 0..64 {
    has_bit(result, k) or (@knows(calls[k]) and is_id_of(ids[k], calls[k], @reasons))
  }

  var guesses = [Id(0); 64]
  for k in 0..64 { guesses[k] = @shortcuts.guess(calls[k]) }

  ids.copy_from(guesses)
  prove every k in 0..64 {
    guesses[k] >= no_id(@shortcuts.place_bits) or is_id_of(guesses[k], calls[k], @reasons)
  } by {
    guess_is_right(@shortcuts, @reasons, calls[k])
  }

  masks.bitmask_x64(k => guesses[k] >= no_id(@shortcuts.place_bits))
}

inline fn Alphabet.look_up(self, reason: Reason, edit unknown: List<Reason>) -> Id {
  claim @has_translated(reason, result, unknown)
  claim unknown == if @knows(reason) { old unknown } else { old unknown + [reason] }

  @ids.get(reason) else {
    unknown.push(reason)
    0
  }
}

fn Shortcuts.new(place_bits: PlaceBits, reasons: [Reason]) -> Shortcuts {
  claim result.agree_with(reasons)

  var shortcuts = Shortcuts { place_bits, places: List.filled(1 << place_bits, no_id(place_bits)) }
  for id in 0..min(reasons.size, no_id(place_bits)) { shortcuts.offer(reasons, Id(id)) }

  shortcuts
}

fn Shortcuts.offer(edit self, reasons: [Reason], id: Id) {
  require id < reasons.size
  proved require @agree_with(reasons)
  claim @agree_with(reasons)

  hash = hash_of(reasons[id])
  place = hash >> (32 - @place_bits)
  if @places[place] == no_id(@place_bits) and id < no_id(@place_bits) {
    proof shortcut_has_id(hash, @place_bits, id)
    @places[place] = (hash <<% @place_bits) | id
  }
}

// Returns a reason's id if it has a shortcut, and otherwise `no_id` or more.
inline fn Shortcuts.guess(self, reason: Reason) -> u32 {
  hash = hash_of(reason)
  @places[hash >> (32 - @place_bits)] ^ (hash <<% @place_bits)
}

spec fn Shortcuts.agree_with(self, reasons: [Reason]) -> Bool {
  every place, shortcut in @places {
    id = shortcut & no_id(@place_bits)
    shortcut == no_id(@place_bits)
      or (id < reasons.size and is_shortcut(shortcut, place, @place_bits, hash_of(reasons[id])))
  }
}

spec fn is_shortcut(shortcut: u32, place: Int, place_bits: PlaceBits, hash: u32) -> Bool {
  place == hash >> (32 - place_bits)
    and shortcut == (hash <<% place_bits) | (shortcut & no_id(place_bits))
}

inline fn hash_of(reason: Reason) -> u32 { reason *% 0x9e37_79b1 }

inline fn no_id(place_bits: PlaceBits) -> u32 { (u32(1) << place_bits) - 1 }
