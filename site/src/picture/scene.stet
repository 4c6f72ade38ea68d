// The picture. It follows the heap, and never changes it.
import browser
import gpu { Buffer }
import graphics { Frame, RenderPass }
import shading { Camera2d, Vec2 }
import ../rules/heap { Heap }
import ./backdrop
import ./paint { Shot }
import ./pebbles { Pebbles }
import ./seats

pub type Scene { seats: List<Vec2>, pebbles: Pebbles, time: F32 = 0 }

pub fn Scene.new(heap: Heap) -> Scene { Scene { seats: seats.all(), pebbles: Pebbles(heap) } }

pub fn Scene.follow(edit self, heap: Heap, seconds: F32) {
  @time += seconds
  @pebbles.follow(heap, @seats, seconds)
}

pub fn Scene.draw(self, canvas: HTMLCanvasElement, camera: Camera2d, bank_height: F32) {
  frame = Frame.new(canvas)
  shot = Shot { time: @time, pixel: camera.size.y / F32(frame.height) }
  frame.render_to_screen(shading.black, (edit pass) => {
    pass.camera = camera
    pass.fill(pixel => backdrop.color_at(pixel.position_2d(), bank_height, shot))
    @draw_heap(edit pass, shot)
  })
}

fn Scene.draw_heap(self, edit pass: RenderPass, shot: Shot) {
  pass.draw_quads(
    Buffer.of(@pebbles.all()),
    :alpha,
    it => it.quad(),
    (pixel, it) => it.color_at(pixel, shot),
  )
}
