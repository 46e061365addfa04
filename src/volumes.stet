// A run of calls that was compressed and given its lists all at once. Those never change. All that
// it can gain afterward is a census, once its log has more than one volume.

part proofs/volumes

import ./alphabet { Id, Reason, are_ids_of }
import ./bytes_per
import ./candidates { Candidates }
import ./census { Census }
import ./counting
import ./footprint
import ./limits { Count }
import ./sequence { Found, Sequence, times_listed }
import ./share { Share }
import ./tiers { is_short, short_period, suits, tiers_for }

pub data Tally { reason: Reason, count: Int }

// `reasons` is the list that it was built from. A volume needs no census while it's a log's only
// one.
pub type Volume {
  pub readonly calls: Count,
  pub readonly smallest_share: Share,
  pub readonly reasons: ProofOnly<List<Reason>>,
  pub readonly sequence: Sequence,
  pub readonly tiers: List<Candidates>,
  census: Census?,
} where sequence.calls == calls
  claim are_ids_of(@sequence.ids, @reasons, @sequence.reasons)
  claim every tier in @tiers { tier.are_for(@sequence) }
  claim if @census is some(taken) { taken.is_for(@sequence) }
  claim every share: Share {
    if share.is_at_least(@smallest_share) { is_short(@calls, share) or has_tier_for(@tiers, share) }
  }

// Whether these are just the reasons that are strictly above a share of some calls, each once and
// with its count.
pub spec fn are_winners(tallies: [Tally], calls: [Reason], share: Share) -> Bool {
  (every tally in tallies { tally.count == calls.count_of(tally.reason) })
    and every reason: Reason {
      tallies.count(tally => tally.reason == reason)
        == Int(share.is_exceeded_by(calls.count_of(reason), calls.size))
    }
}

pub fn Volume.new(reasons: [Reason], smallest_share: Share) -> Volume {
  claim result.calls == reasons.size and result.smallest_share == smallest_share
  claim result.reasons == reasons

  stored = Sequence.new(reasons)
  chosen = tiers_for(smallest_share, stored.reasons.size, reasons.size)
  tiers = chosen.map(((tile_bits, listed_share)) => Candidates.new(stored, listed_share, tile_bits))

  Volume {
    calls: reasons.size,
    smallest_share,
    reasons: proof_only(reasons),
    sequence: stored,
    tiers,
    census: none,
  }
}

pub spec fn Volume.has_census(self) -> Bool { @census is not none }

pub fn Volume.take_census(edit self) {
  claim @has_census() and @reasons == old @reasons
  claim @calls == old @calls and @smallest_share == old @smallest_share

  if @census is none { @census = Census.new(@sequence) }
}

// Returns the reasons that are strictly above a share of the calls `from..to`, in no set order.
pub inline fn Volume.winners(self, asked: Share, from: Size, to: Size) -> List<Tally> {
  require from <= to <= @calls
  proved require asked.is_at_least(@smallest_share) or to - from <= short_period
  claim are_winners(result, @reasons[from..to], asked)
  claim before Sequence.search(_, first, last, _) { is_short(last - first, asked) }
  claim Sequence.search.calls.size <= Int(is_short(to - from, asked))

  cutoff = asked.cutoff(to - from)
  found = @find(asked, from, to, cutoff)
  tallies = found.map(one => Tally { reason: @sequence.reasons[one.id], count: one.count })
  proof names_the_winners(self, found, tallies, from, to, cutoff)

  // To be above the cutoff is to be strictly above the share.
  prove every reason: Reason {
    (@reasons[from..to].count_of(reason) > cutoff)
      == asked.is_exceeded_by(@reasons[from..to].count_of(reason), to - from)
  }

  tallies
}

// Returns how many of the calls `from..to` a reason has, or 0 if it's plain that it isn't above the
// cutoff.
pub inline fn Volume.count_above(self, reason: Reason, from: Size, to: Size, cutoff: Int) -> Count {
  spec calls = @reasons[from..to].count_of(reason)

  require from <= to <= @calls
  proved require @has_census()
  claim result == calls or (result == 0 and calls <= cutoff)

  taken = @census else never
  id = taken.id_of(@sequence, reason) else return 0
  proof counts_by_reason(self, id, from, to)
  taken.count_above(@sequence, id, from, to, cutoff)
}

// Fills `out` with the reasons of the calls from `from` on.
pub fn Volume.unpack(self, from: Size, edit out: [Reason]) {
  require from + out.size <= @calls
  claim out == @reasons[from..from + out.size]

  @sequence.unpack(from, edit out)
}

// Starts to fetch the memory for a query of about the calls `from..to`.
pub inline fn Volume.prefetch(self, from: Size, to: Size) {
  @sequence.prefetch(from)
  @sequence.prefetch(to)
  if @tiers.first() is some(tier) and tier.prefetch(from, to) { return }
  @sequence.prefetch_peaks(from)
}

pub fn Volume.size_in_bytes(self) -> Int {
  census_size = @census.map(taken => taken.size_in_bytes()) else 0
  @sequence.size_in_bytes()
    + footprint.of_list(@tiers.size, bytes_per.tier)
    + @tiers.sum(tier => tier.size_in_bytes())
    + census_size
}

// Returns the reasons that have more than `cutoff` of the calls `from..to`.
inline fn Volume.find(self, _asked: Share, from: Size, to: Size, cutoff: Size) -> List<Found> {
  require from <= to <= @calls
  proved require _asked.is_at_least(@smallest_share) or to - from <= short_period
  proved require cutoff == (to - from) * _asked.part / _asked.whole
  claim @sequence.is_answer(result, from, to, cutoff)
  claim before Sequence.search(_, first, last, _) { is_short(last - first, _asked) }
  claim Sequence.search.calls.size <= Int(is_short(to - from, _asked))

  for tried, tier in @tiers {
    invariant is_short(to - from, _asked) or not has_tier_for(@tiers[..tried], _asked)

    block = tier.block_for(from, to, cutoff) else continue
    return tier.verify(@sequence, block, from, to, cutoff)
  }

  // Lists for periods this short would take more room than the log itself.
  @sequence.search(from, to, cutoff)
}

spec fn has_tier_for(tiers: [Candidates], share: Share) -> Bool {
  any tier in tiers { suits(tier.tile_bits, tier.smallest_share, share) }
}
