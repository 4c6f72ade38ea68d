test "zooming in keeps the same point under the pointer, and zooming out shows everything again" {
  whole = Framing(vec2(950, 520), vec2(20, 30))
  pixel = vec2(700, 200)
  var framing = copy whole
  framing.drag(pixel, pixel, 2)
  expect framing.camera().size == whole.camera().size / 2
  expect (framing.point_under(pixel) - whole.point_under(pixel)).length() < 0.001

  framing.drag(pixel, vec2(0, 0), 0.01)
  expect framing.camera() == whole.camera()
}

test "however far it's zoomed in, any corner of the bank can be brought into view" {
  var framing = Framing(each(vec2(950, 520), vec2(390, 800)), vec2(20, 30))
  framing.drag(vec2(200, 200), vec2(200, 200), each(F32(1), F32(5)))
  corner = vec2(each(F32(1), F32(89)), each(F32(2), F32(41)))
  pixel = framing.bring_into_view(corner)
  expect (framing.point_under(pixel) - corner).length() < 0.001
}
