// Puts a frame together, from the ground up.
import browser
import gpu
import graphics as g
import shading { Rgb, Vec2, black, direction, smoothstep, tanh, transparent, vec2 }
import ../map/viewport { Viewport }
import ./channels
import ./land { Land }
import ./light { Light }
import ./water { Scale }

// All that's kept on the GPU between frames. It suits a canvas of one size, and is made again if
// that changes or the GPU is lost. `width` and `height` are those of the map, before it's turned.
pub type Picture {
  pub readonly viewport: Viewport,
  canvas_size: (Int, Int),
  width: g.Extent,
  height: g.Extent,
  land: Land,
  scales: gpu.Buffer<Scale>,
}

pub fn Picture.new(canvas: HTMLCanvasElement) -> Picture {
  (across, down) = (canvas.width.clamp(1, 8192), canvas.height.clamp(1, 8192))
  viewport = Viewport(F32(across) / F32(down))
  (width, height) = if viewport.is_turned { (down, across) } else { (across, down) }
  Picture {
    viewport,
    canvas_size: (canvas.width, canvas.height),
    width,
    height,
    land: Land(width, height, viewport),
    scales: gpu.Buffer.of(water.scales()),
  }
}

pub fn Picture.suits(self, canvas: HTMLCanvasElement) -> Bool {
  @canvas_size == (canvas.width, canvas.height)
}

pub fn Picture.draw(self, canvas: HTMLCanvasElement, hour: F32, seconds: F32) {
  var frame = g.Frame.new(canvas)
  viewport = @viewport
  light = Light(hour, seconds, viewport.camera.size.x / F32(@width), viewport)
  depths = frame.render_to_texture(
    @width,
    @height,
    transparent,
    format: :r16_float,
    (edit pass) => {
      pass.camera = viewport.camera
      water.draw_depths(edit pass, gpu.Buffer.of(channels.natural()))
    },
  )
  scene = frame.render_to_texture(@width, @height, transparent, (edit pass) => {
    pass.camera = viewport.camera
    @draw_ground(edit pass, depths, light)
  })

  frame.render_to_screen(black, (edit pass) => pass.fill(pixel => {
    vignette = 1.12 - (pixel.uv - vec2(0.5, 0.5)).length_squared() * 0.6
    (scene.sample(viewport.unturn(pixel.uv)).rgb() * vignette).map(tanh)
  }))
}

fn Picture.draw_ground(self, edit pass: g.RenderPass, depths: g.Texture, light: Light) {
  pass.fill(pixel => {
    at = pixel.position_2d()
    water.over_land(@land.lit_color(at, light), water.depth_at(depths, at, light), at, light)
  })

  pass.draw_quads(
    @scales,
    :alpha,
    scale => scale.quad(),
    (pixel, scale) => scale.color_at(pixel, depths, light),
  )
  pass.draw_quads(
    gpu.Buffer.of([water.eye()]),
    :alpha,
    quad => quad,
    (pixel, _) => water.eye_color(pixel.uv, light),
  )
}
