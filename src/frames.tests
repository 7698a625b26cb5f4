test "the faintest pixel counts as lit" {
  frame = Frame { width: 3, height: 2, pixels: [0, 1, 0x000100, 0, 0x010000, 0xffffff] }
  expect frame.lit_pixels() == 4
  expect Frame.black(5, 7).lit_pixels() == 0
}

test "pixels are read by row, as red, green and blue" {
  frame = Frame { width: 2, height: 2, pixels: [0x010203, 0x040506, 0x070809, 0xfffefd] }
  expect frame.color_at(0, 1) == Color { red: 7, green: 8, blue: 9 }
  expect frame.rgb_bytes() == [1, 2, 3, 4, 5, 6, 7, 8, 9, 255, 254, 253]
}
