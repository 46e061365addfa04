// The lemmas for alphabet.stet.

part of alphabet

proof fn guess_is_right(shortcuts: Shortcuts, reasons: [Reason], reason: Reason) {
  spec guess = shortcuts.guess(reason)

  require shortcuts.agree_with(reasons)

  claim guess >= no_id(shortcuts.place_bits) or is_id_of(guess, reason, reasons)

  place_bits = shortcuts.place_bits
  hash = hash_of(reason)
  shortcut = shortcuts.places[hash >> (32 - place_bits)]
  prove no_id(place_bits) ^ (hash <<% place_bits) >= no_id(place_bits) by bits
  if guess < no_id(place_bits) {
    owner = reasons[shortcut & no_id(place_bits)]
    same_hash(shortcut, place_bits, hash, hash_of(owner))
  }
}

proof fn same_hash(shortcut: u32, place_bits: PlaceBits, hash: u32, owners: u32) {
  require is_shortcut(shortcut, hash >> (32 - place_bits), place_bits, owners)
  require shortcut ^ (hash <<% place_bits) < no_id(place_bits)
  claim hash == owners and shortcut ^ (hash <<% place_bits) == shortcut & no_id(place_bits) by bits
}

proof fn shortcut_has_id(hash: u32, place_bits: PlaceBits, id: Id) {
  require id < no_id(place_bits)
  claim ((hash <<% place_bits) | id) & no_id(place_bits) == id
}
