// Ways for a test to look at the picture.
import shading { Rgb, Vec2, rgb, vec2 }
import test_tabs { BrowserTab, css, wait }
import ../game/space
import ../picture/seats
import ./doing { on_screen }

// Drawing is slow without a real GPU, so it's only turned on for a look.
pub fn look(tab: BrowserTab) {
  tab.set_gpu_drawing(true)
  wait(200ms)
  tab.set_gpu_drawing(false)
}

// Its channels go from 0 to 255.
pub fn color(tab: BrowserTab, point: Vec2) -> Rgb {
  (x, y) = on_screen(point)
  seen = tab.color_at(css("canvas"), x, y)
  rgb(F32(seen.r), F32(seen.g), F32(seen.b))
}

pub fn grain_near(x: F32, y: F32) -> Vec2 { seats.seat(space.place_near(vec2(x, y))) }

// How many of 25 points around a center have a color that passes a test.
pub fn count_around(tab: BrowserTab, center: Vec2, passes: fn(Rgb) -> Bool) -> Int {
  List
    .filled_by(25, k => center + vec2(F32(k % 5 - 2), F32(k / 5 - 2)) * 0.43)
    .count(at => passes(color(tab, at)))
}

// Whether her orange vest shows, when she stands here on the level of the camp.
pub fn shows_student(tab: BrowserTab, x: F32) -> Bool {
  [vec2(x - 0.15, 30.95), vec2(x - 0.15, 30.5)].any(at => {
    seen = color(tab, at)
    seen.r > 200 and seen.r > seen.b + 70
  })
}

pub fn shows_buried_fossil(tab: BrowserTab, at: Vec2) -> Bool {
  count_around(tab, at, it => it.g > 170 and it.g > it.r + 15) >= 5
}
