import ./plane { point }

test "a picture runs from bare paper to the spores' color" {
  sheet = Sheet { corner: point(0, 0), pixel_size: 1, columns: 3, rows: 1 }
  picture = of_counts(sheet, [0, 1, 1000], colors.rgb(0, 50, 200), colors.rgb(100, 250, 0))
  pixels: List<u8> = [100, 250, 0, 83, 216, 34, 0, 50, 200]
  expect picture == concat(["P6\n3 1\n255\n", pixels])
}

test "another spore never takes a pixel back toward the paper" (count: u8, spores: u8, paper: u8) {
  spore_color = colors.rgb(spores, 0, 0)
  paper_color = colors.rgb(paper, 0, 0)
  before = Int(shade(count, spore_color, paper_color)[0])
  after = Int(shade(u32(count) + 1, spore_color, paper_color)[0])
  expect (after - spores).abs() <= (before - spores).abs()
}

test "the table of shares is long enough to hide any paper" {
  expect blend(0, 255, paper_showing[most_spores_seen]) == 0
  expect blend(255, 0, paper_showing[most_spores_seen]) == 255
}

const one_pixel = Sheet { corner: point(0, 0), pixel_size: 1, columns: 1, rows: 1 }

fn color_of(channels: [u8; 3]) -> Color { colors.rgb(channels[0], channels[1], channels[2]) }

test "a plate's spores of one color print as they do alone" (
  count: u8,
  spores: [u8; 3],
  paper: [u8; 3],
) {
  var dust = Dust {}
  for _ in 0..count { dust.add(color_of(spores)) }
  expect of_dust(one_pixel, [dust], color_of(paper))
    == of_counts(one_pixel, [u32(count)], color_of(spores), color_of(paper))
}

test "mixed spores hide as much paper as one color would, and mix by their numbers" (
  spores: List<[u8; 3]>,
  paper: [u8; 3],
) {
  if spores.is_empty() { return }

  var dust = Dust {}
  for spore in spores { dust.add(color_of(spore)) }
  pixel = of_dust(one_pixel, [dust], color_of(paper)).last_items(3)
  showing = 0.83.powi(spores.size)
  for channel in 0..3 {
    mix = spores.sum(spore => F64(spore[channel])) / F64(spores.size)
    expect F64(pixel[channel]).is_near(mix * (1.0 - showing) + F64(paper[channel]) * showing, 1.0)
  }
}
