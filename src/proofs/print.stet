// Why more spores never take a pixel back toward the paper.
part of print

proof fn more_spores_never_fade(
  fewer: u32,
  more: u32,
  spores: Color,
  paper: Color,
  channel: Channel,
) {
  require fewer <= more

  claim is_between(
    shade(fewer, spores, paper)[channel],
    shade(more, spores, paper)[channel],
    channel_of(spores, channel),
  )

  spec before = paper_showing[min(fewer, most_spores_seen)]
  spec now = paper_showing[min(more, most_spores_seen)]
  if min(fewer, most_spores_seen) < min(more, most_spores_seen) {
    less_paper_never_fades(spores.red(), paper.red(), before, now)
    less_paper_never_fades(spores.green(), paper.green(), before, now)
    less_paper_never_fades(spores.blue(), paper.blue(), before, now)
  }
}

// The shares in `paper_showing` are too far apart for rounding to reverse them.
proof fn less_paper_never_fades(over: u8, under: u8, before: F64, now: F64) {
  require 0.0 <= now <= 1.0, 0.0 <= before <= 1.0, now + 1e-6 <= before

  claim is_between(blend(over, under, before), blend(over, under, now), over)

  spec was = F64(over) + (F64(under) - F64(over)) * before
  spec becomes = F64(over) + (F64(under) - F64(over)) * now
  if under > over {
    rounding_keeps_order(becomes, was)
  } else if under < over {
    rounding_keeps_order(was, becomes)
  }
}

proof fn rounding_keeps_order(low: F64, high: F64) {
  require -1000.0 <= low <= high <= 1000.0

  claim low.round().to_int_clamped(0, 255) <= high.round().to_int_clamped(0, 255)

  prove low.round() <= high.round()
}
