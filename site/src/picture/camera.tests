test "zooming in keeps the same point under the pointer, and zooming out shows everything again" {
  whole = Framing(vec2(950, 520), vec2(20, 30))
  pixel = vec2(700, 200)
  var framing = copy whole
  framing.drag(pixel, pixel, 2)
  expect framing.camera().size == whole.camera().size / 2
  expect (framing.point_under(pixel) - whole.point_under(pixel)).length() < 0.001

  framing.drag(pixel, vec2(0, 0), 0.01)
  expect framing.camera() == whole.camera()
}
