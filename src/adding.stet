// Adds a batch that has been accepted.

part of dominant

// Writes a new volume, which starts no later than the batch's place in the log.
fn CallLog.merge(edit self, times: [Moment], reasons: [Reason]) {
  spec old_times = (old self).calendar.times
  spec old_reasons = (old self).index.reasons

  proved require 0 < times.size == reasons.size and in_order(times, 0, times.size)
  proved require @index.calls + reasons.size <= 1 << 48
  claim @calendar.times == merged(old_times, old_times, times, times)
  claim @index.reasons == merged(old_times, old_reasons, times, reasons)
  claim @index.smallest_share == old @index.smallest_share

  // The batch goes after any calls that share its first time, so those stay where they are too.
  // Times are whole microseconds, and the calls before the next one are those up to this time. The
  // very latest time has no next one, so its calls are written again, which does no harm.
  settled = @calendar.calls_before(@calendar.guess(times[0] + 1us))
  from = @index.shelf.rewrite_from(settled, times.size)
  proof {
    merging.keeps_order(old_times, times)
    ascends(times)
    merging.keeps_start(old_times, old_times, times, times, from)
    merging.keeps_start(old_times, old_reasons, times, reasons, from)
  }

  var all_times = @calendar.unpack(from, times.size)
  var all_reasons = @index.shelf.unpack(from, times.size)
  merging.merge(edit all_times, edit all_reasons, times, reasons)
  @calendar.replace_from(from, all_times)
  @index.replace_from(from, all_reasons)
}

fn Index.replace_from(edit self, from: Count, reasons: [Reason]) {
  proved require @shelf.can_replace(from, reasons.size)
  claim @reasons == (old @reasons)[..from] + reasons and @smallest_share == old @smallest_share

  @shelf.replace_from(from, reasons)
  @calls = @shelf.calls
  @reasons = @shelf.reasons
}
