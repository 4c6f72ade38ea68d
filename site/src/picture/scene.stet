// The picture. It follows the excavation, and never changes it.
import browser
import gpu { Buffer }
import graphics { Frame, RenderPass }
import shading { Camera2d, Vec2 }
import ../game/excavation { Event, Excavation }
import ../rules/heap { Heap }
import ../rules/props { Prop }
import ./backdrop
import ./camp
import ./chains { Beam, Chains }
import ./dust { Dust, Mote }
import ./figure { Figure }
import ./gauges { Gauges }
import ./glow
import ./guides { Aim }
import ./paint { Shot }
import ./pebbles { Pebble, Pebbles }
import ./relics { Relic }
import ./seats
import ./strokes { Stroke }
import ./timber

pub type Scene {
  seats: List<Vec2>,
  pebbles: Pebbles,
  chains: Chains,
  gauges: Gauges,
  figure: Figure,
  dust: Dust,
  relics: List<Relic>,
  time: F32 = 0,
}

pub fn Scene.new(work: Excavation) -> Scene {
  Scene {
    seats: seats.all(),
    pebbles: Pebbles(work.heap),
    chains: Chains(),
    dust: Dust(),
    gauges: Gauges(work.heap),
    figure: Figure(work.student),
    relics: relics.all_in(work),
  }
}

pub fn Scene.follow(edit self, work: Excavation, events: [Event], seconds: F32) {
  for event in events { @dust.raise(event) }
  @dust.drift(seconds)
  @time += seconds
  for edit relic in @relics { relic.follow(work, seconds) }
  @figure.follow(work.student, seconds)
  @pebbles.follow(work.heap, @seats, seconds)
  @chains.follow(work.heap, seconds)
  @gauges.follow(work.heap, seconds)
}

// The dye starts from `pointed`.
pub fn Scene.draw(
  self,
  canvas: HTMLCanvasElement,
  camera: Camera2d,
  work: Excavation,
  aim: Aim?,
  pointed: Vec2?,
  chalked: Prop?,
) {
  var frame = Frame.new(canvas)
  shot = Shot { time: @time, pixel: camera.size.y / F32(frame.height), lamp: @figure.lamp() }
  jolt = shading.direction(@time * 47) * @dust.tremor
  picture = frame.render_to_texture(frame.width, frame.height, shading.transparent, (edit pass) => {
    pass.camera = Camera2d { ..camera, top_left: camera.top_left + jolt }
    @draw_background(edit pass, work, shot)
    @draw_heap(edit pass, work.heap, shot)
    if pointed is some(at) { draw_strokes(edit pass, guides.traced(work.heap, at), shot) }
    @draw_foreground(edit pass, work, aim, shot)
    if chalked is some(prop) { draw_strokes(edit pass, guides.chalked(prop, @time), shot) }
  })

  glow.develop(frame, picture)
}

fn Scene.draw_background(self, edit pass: RenderPass, work: Excavation, shot: Shot) {
  bank_height = work.bank.height
  pass.fill(pixel => backdrop.color_at(pixel.position_2d(), bank_height, shot))
  draw_pebbles(edit pass, @pebbles.in_spoil(work.heap), shot)

  var fixtures = camp.strokes_of(work.spare_props, @time)
  for place in work.student.ladders { fixtures.append(timber.ladder_at(place)) }
  draw_strokes(edit pass, fixtures, shot)
}

fn Scene.draw_heap(self, edit pass: RenderPass, heap: Heap, shot: Shot) {
  var posts = List<Stroke>(), beams = @chains.beams(@seats) + @gauges.beams()
  for prop in props.standing(heap.cells) {
    posts.append(timber.strokes_of(prop, alarm: paint.alarm(heap.strain(prop.head), @time)))
    beams.push(timber.beam_of(prop, heap))
  }

  draw_pebbles(edit pass, @pebbles.in_heap(heap), shot)
  draw_strokes(edit pass, posts, shot)
  draw_beams(edit pass, beams, shot)
}

fn Scene.draw_foreground(self, edit pass: RenderPass, work: Excavation, aim: Aim?, shot: Shot) {
  draw_relics(edit pass, @relics, shot)
  draw_strokes(edit pass, guides.marks(work, aim, @time) + @figure.strokes(@time), shot)
  draw_motes(edit pass, @dust.motes)
}

fn draw_strokes(edit pass: RenderPass, items: [Stroke], shot: Shot) {
  pass.draw_quads(
    Buffer.of(items),
    :alpha,
    it => it.quad(shot),
    (pixel, it) => it.color_at(pixel, shot),
  )
}

fn draw_pebbles(edit pass: RenderPass, items: [Pebble], shot: Shot) {
  pass.draw_quads(
    Buffer.of(items),
    :alpha,
    it => it.quad(),
    (pixel, it) => it.color_at(pixel, shot),
  )
}

fn draw_relics(edit pass: RenderPass, items: [Relic], shot: Shot) {
  pass.draw_quads(
    Buffer.of(items),
    :premultiplied,
    it => it.quad(shot),
    (pixel, it) => it.color_at(pixel, shot),
  )
}

fn draw_beams(edit pass: RenderPass, items: [Beam], shot: Shot) {
  pass.draw_quads(
    Buffer.of(items),
    :max,
    it => it.quad(shot),
    (pixel, it) => it.color_at(pixel, shot),
  )
}

fn draw_motes(edit pass: RenderPass, items: [Mote]) {
  pass.draw_quads(Buffer.of(items), :alpha, it => it.quad(), (pixel, it) => it.color_at(pixel))
}
