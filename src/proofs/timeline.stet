// The lemmas for timeline.stet.

part of timeline

proof fn has_page(line: Timeline, index: Int) {
  spec at = index * stride_for(line.lead_width)
  spec chapter = line.chapters[index / pages_per_chapter]
  spec first = micros_at(line.times, index * page_size)

  require 0 <= index <= line.end_page(), line.calls > 0

  claim 0 <= at
    and at + stride_for(line.lead_width) + pages.compared <= line.pages.size
    and chapter.tails_at <= line.tails.size
  claim pages.first_micros(line.pages, at) == first
    and pages.first_micros(line.pages[at..], 0) == first
  claim chapters.is_steady(line.times, index * page_size, chapter.micros_per_tick)
  claim Page { bytes: line.pages[at..], lead_width: line.lead_width }.has_ticks(
    line.tails[chapter.tails_at..],
    ticks_from(line.times, index * page_size, chapter.micros_per_tick),
  )

  (stride, number, within) =
    (stride_for(line.lead_width), index / pages_per_chapter, index % pages_per_chapter)
  own = pages_of(line.pages, number, line.lead_width)

  tails = line.tails[chapter.tails_at..]
  chapters.chapter_has_page(
    own, chapter.tails, tails, line.lead_width, chapter.micros_per_tick, line.times, number, within,
  )
  page = line.pages[at..][..stride]
  used = tails[..tails.size - bits.spare_bytes]
  prove chapters.has_page(
    page,
    used,
    line.lead_width,
    chapter.micros_per_tick,
    line.times,
    index * page_size,
  )
}

proof fn compares_in_ticks(micros: Int, count: Int, micros_per_tick: Int, wanted: Int) {
  require pages.is_so_many(micros, count, micros_per_tick), wanted > 0
  claim (count < (wanted - 1) / micros_per_tick + 1) == (micros < wanted)
}
