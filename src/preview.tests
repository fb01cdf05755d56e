test "a pixel weighs each thread by how much of it it covers" {
  colors: List<Rgb> = [0xff0000, 0x00ff00, 0x0000ff]
  expect blend(colors, 0, 2) == Shade { red: 170, green: 85, blue: 0 }
  expect blend(colors, 5, 6) == Shade { red: 0, green: 0, blue: 255 }
}

test "a mirrored warp has a mirrored picture" (side: List<Rgb>, center: Rgb, extra_pixels: u8) {
  colors = side + [center] + side.reversed()
  pixels = Int(extra_pixels) + 1
  picture = List.filled_by(pixels, pixel => blend(colors, pixel, pixels))
  expect picture == picture.reversed()
}
