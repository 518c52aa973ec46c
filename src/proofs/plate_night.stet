// Why a cap's count on a pixel only grows with its minutes, and ignores the order of the stems.
part of plate_night

proof fn more_minutes_only_add(fall: Fall, longer: Fall, pixel: Int, stems: [Patch]) {
  require identical(longer, Fall { ..fall, minutes: longer.minutes }),
    fall.minutes <= longer.minutes

  claim fall.total_on(pixel, stems) <= longer.total_on(pixel, stems)

  spec released = fall.night.released(fall.minutes)

  prove fall.count_on(pixel, released, stems) == longer.count_on(pixel, released, stems)
}

proof fn order_of_stems_is_ignored(fall: Fall, pixel: Int, a: [Patch], b: [Patch]) {
  require is_permutation(a, b)

  claim fall.total_on(pixel, a) == fall.total_on(pixel, b)

  prove every spore: Size { identical(fall.landing(spore, a), fall.landing(spore, b)) }
  prove every spore: Size { fall.pixel_hit(spore, a) == fall.pixel_hit(spore, b) }
}
