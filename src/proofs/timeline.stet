// The lemmas for timeline.stet.

part of timeline

proof fn is_sorted(times: [Moment]) {
  require in_order(times, 0, times.size)
  claim every later in 0..times.size {
    every earlier in 0..=later { times[earlier] <= times[later] }
  }

  decreases times.size

  if times.size > 1 { is_sorted(times[..times.size - 1]) }
}

proof fn has_page(line: Timeline, index: Int) {
  spec at = index * stride_for(line.lead_width)
  spec chapter = line.chapters[index / pages_per_chapter]
  spec first = micros_at(line.times, index * page_size)

  require 0 <= index <= line.end_page(), line.calls > 0

  claim 0 <= at
    and at + stride_for(line.lead_width) + pages.compared <= line.pages.size
    and chapter.tails_at <= line.tails.size
  claim pages.first_micros(line.pages, at) == first
    and pages.first_micros(line.pages[at..], 0) == first
  claim chapters.is_steady(line.times, index * page_size, chapter.micros_per_tick)
  claim Page { bytes: line.pages[at..], lead_width: line.lead_width }.has_ticks(
    line.tails[chapter.tails_at..],
    ticks_from(line.times, index * page_size, chapter.micros_per_tick),
  )

  (stride, number, within) =
    (stride_for(line.lead_width), index / pages_per_chapter, index % pages_per_chapter)
  own = pages_of(line.pages, number, line.lead_width)
  prove 0 <= at and at + 2 * stride <= line.pages.size by { cases line.lead_width }
  prove (within + 1) * stride <= own.size
      and own[within * stride..(within + 1) * stride] == line.pages[at..][..stride] by {
    cases line.lead_width
  }

  prove appears_at(line.tails, chapter.tails, chapter.tails_at)
  tails = line.tails[chapter.tails_at..]
  chapters.chapter_has_page(
    own, chapter.tails, tails, line.lead_width, chapter.micros_per_tick, line.times, number, within,
  )
  page = line.pages[at..][..stride]
  used = tails[..tails.size - bits.spare_bytes]
  prove chapters.has_page(
    page,
    used,
    line.lead_width,
    chapter.micros_per_tick,
    line.times,
    index * page_size,
  )
  pages.more_tails_keep_page(
    page,
    used,
    used,
    line.lead_width,
    first,
    ticks_from(line.times, index * page_size, chapter.micros_per_tick),
  )
  prove page.load_le64(0) == line.pages.load_le64(at)
    and page.load_le64(0) == line.pages[at..].load_le64(0)
}

proof fn compares_in_ticks(micros: Int, count: Int, micros_per_tick: Int, wanted: Int) {
  require pages.is_so_many(micros, count, micros_per_tick), wanted > 0
  claim (count < (wanted - 1) / micros_per_tick + 1) == (micros < wanted)

  prove micros == count * micros_per_tick
}
