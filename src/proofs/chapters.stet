// The lemmas for chapters.stet.

part of chapters

proof fn page_is_regular(times: [Moment], from: Int, to: Int, step: Int, start: Int) {
  require go_by(times, from, to, step),
    step > 0,
    0 <= from <= min(start, times.size - 1),
    min(start + page_size, times.size - 1) < to <= times.size
  claim is_regular(times, start, step)

  prove every later in 0..=page_size {
    every earlier in 0..=later {
      ticks.is_multiple(micros_at(times, start + later) - micros_at(times, start + earlier), step)
    }
  }
}

proof fn splits_width(span: Int, width: TailWidth, lead_width: LeadWidth) {
  require span >= 0, span >> width < 32
  claim (span >> max(width - lead_width, 0)) >> lead_width < 32 by { cases width, lead_width }
}

proof fn one_more_page(
  own_before: [u8],
  tails_before: [u8],
  own: [u8],
  tails: [u8],
  lead_width: LeadWidth,
  step: Int,
  times: [Moment],
  from: Int,
  count: Int,
) {
  spec stride = pages.size_in_bytes(lead_width)

  require has_pages(own_before, tails_before, lead_width, step, times, from, count),
    tails_before.is_prefix_of(tails)
  require 0 <= count,
    (count + 1) * stride <= own.size,
    own.size == own_before.size,
    own[..count * stride] == own_before[..count * stride]
  require has_page(
    own[count * stride..(count + 1) * stride],
    tails,
    lead_width,
    step,
    times,
    from + count * page_size,
  )

  claim has_pages(own, tails, lead_width, step, times, from, count + 1)

  prove every index in 0..count {
    has_page(
      pieces.chunk_of(own, index, stride),
      tails,
      lead_width,
      step,
      times,
      from + index * page_size,
    )
  } by {
    prove 0 <= index * stride and (index + 1) * stride <= count * stride
    prove pieces.chunk_of(own, index, stride) == pieces.chunk_of(own_before, index, stride)
  }
}

// One of a chapter's pages, whatever follows the chapter's tails.
pub proof fn chapter_has_page(
  own: [u8],
  tails: [u8],
  more: [u8],
  lead_width: LeadWidth,
  step: Int,
  times: [Moment],
  number: Int,
  index: Int,
) {
  spec stride = pages.size_in_bytes(lead_width)

  require is_chapter(own, tails, lead_width, step, times, number),
    tails.is_prefix_of(more),
    0 <= index,
    (index + 1) * stride <= own.size

  claim more.size >= bits.spare_bytes
  claim has_page(
    own[index * stride..(index + 1) * stride],
    more[..more.size - bits.spare_bytes],
    lead_width,
    step,
    times,
    number * chapter_size + index * page_size,
  )

  prove has_pages(
    own,
    tails[..tails.size - bits.spare_bytes],
    lead_width,
    step,
    times,
    number * chapter_size,
    own.size / stride,
  )
}
