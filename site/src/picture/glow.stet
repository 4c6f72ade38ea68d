// The last passes, which make bright things glow and fit the light to the screen.
import graphics { Frame, Texture }
import shading { Rgb, Vec2, black, exp, transparent, vec2 }

pub fn develop(take frame: Frame, picture: Texture) {
  near = blurred(edit frame, picture, 4)
  far = blurred(edit frame, near, 4)
  frame.render_to_screen(black, (edit pass) => pass.fill(pixel => {
    halo = highlights(pixel.sample(near, pixel.uv).rgb()) * 0.4
      + highlights(pixel.sample(far, pixel.uv).rgb()) * 0.25
    vignette = 1.05 - (pixel.uv - 0.5).length_squared() * 0.7
    expose((pixel.sample(picture, pixel.uv).rgb() + halo) * vignette)
  }))
}

fn blurred(edit frame: Frame, source: Texture, shrink: Int) -> Texture {
  (width, height) = (max(source.width / shrink, 1), max(source.height / shrink, 1))
  across = frame.render_to_texture(width, height, transparent, (edit pass) => {
    pass.fill(pixel => smear(source, pixel.uv, vec2(1 / F32(width), 0)))
  })

  frame.render_to_texture(width, height, transparent, (edit pass) => {
    pass.fill(pixel => smear(across, pixel.uv, vec2(0, 1 / F32(height))))
  })
}

// A Gaussian blur along one direction.
fn smear(source: Texture, uv: Vec2, stride: Vec2) -> Rgb {
  var sum = black, total: F32 = 0
  for tap in -4..=4 {
    weight = exp(F32(tap * tap) * -0.14)
    sum += source.sample(uv + stride * (F32(tap) * 0.8)).rgb() * weight
    total += weight
  }

  sum / total
}

// Only bright things glow, or the whole picture would look foggy.
fn highlights(light: Rgb) -> Rgb { light * shading.saturate(light.r + light.g + light.b) }

// As on film, shadows deepen and a very bright color fades toward white.
fn expose(light: Rgb) -> Rgb {
  light.map(amount => max(1 - exp(amount * -1.35), 0.000001).pow(1.2))
}
