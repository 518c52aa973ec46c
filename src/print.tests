import ./plane { point }

test "a picture runs from bare paper to the spores' color" {
  sheet = Sheet { corner: point(0, 0), pixel_size: 1, columns: 3, rows: 1 }
  picture = develop(sheet, [0, 1, 1000], colors.rgb(0, 50, 200), colors.rgb(100, 250, 0))
  pixels: List<u8> = [100, 250, 0, 83, 216, 34, 0, 50, 200]
  expect picture == concat(["P6\n3 1\n255\n", pixels])
}

test "another spore never takes a pixel back toward the paper" (count: u8, spores: u8, paper: u8) {
  spore_color = colors.rgb(spores, 0, 0)
  paper_color = colors.rgb(paper, 0, 0)
  before = Int(shade(count, spore_color, paper_color)[0])
  after = Int(shade(u32(count) + 1, spore_color, paper_color)[0])
  expect (after - spores).abs() <= (before - spores).abs()
}

test "the table of shares is long enough to hide any paper" {
  expect blend(0, 255, paper_showing[most_spores_seen]) == 0
  expect blend(255, 0, paper_showing[most_spores_seen]) == 255
}

expect paper_for(rust_brown) == cream
expect paper_for(colors.rgb(255, 255, 240)) == charcoal
