// Puts a frame together, from the ground up.
import browser
import gpu
import graphics as g
import shading { transparent }
import ../game/hand { Hand }
import ../game/world { World }
import ../map/viewport { Viewport }
import ./beads { Bead }
import ./capsules { Capsule }
import ./clouds
import ./dams
import ./finish
import ./houses { House }
import ./islands
import ./lakes
import ./land { Land }
import ./light { Light }
import ./marks
import ./riverbeds
import ./water { Scale }
import ./wires

// All that's kept on the GPU between frames. It suits a canvas of one size, and is made again if
// that changes or the GPU is lost. `width` and `height` are those of the map, before it's turned.
pub type Picture {
  viewport: Viewport,
  canvas_size: (Int, Int),
  width: g.Extent,
  height: g.Extent,
  land: Land,
  river: gpu.Buffer<Capsule>,
  scales: gpu.Buffer<Scale>,
  houses: gpu.Buffer<House>,
}

pub fn Picture.new(canvas: HTMLCanvasElement) -> Picture {
  (across, down) = (canvas.width.clamp(1, 8192), canvas.height.clamp(1, 8192))
  viewport = Viewport(F32(across) / F32(down))
  (width, height) = if viewport.is_turned { (down, across) } else { (across, down) }
  Picture {
    viewport,
    canvas_size: (canvas.width, canvas.height),
    width,
    height,
    land: Land(width, height, viewport),
    river: gpu.Buffer.of(capsules.natural()),
    scales: gpu.Buffer.of(water.scales()),
    houses: gpu.Buffer.of(houses.plots(viewport.down())),
  }
}

pub fn Picture.suits(self, canvas: HTMLCanvasElement) -> Bool {
  @canvas_size == (canvas.width, canvas.height)
}

// `seconds` is for ripples and spray, which keep their own pace however fast the world runs.
pub fn Picture.draw(
  self,
  canvas: HTMLCanvasElement,
  world: World,
  hand: Hand,
  chosen: Size?,
  seconds: F32,
) {
  var frame = g.Frame.new(canvas)
  camera = @viewport.camera
  light = Light(world.time_of_day(), seconds, camera.size.x / F32(@width), @viewport)
  all_lakes = lakes.all(world)
  depths = frame.render_to_texture(
    @width,
    @height,
    transparent,
    format: :r16_float,
    (edit pass) => {
      pass.camera = camera
      water.draw_depths(edit pass, @river)
      lakes.draw_depths(edit pass, all_lakes)
    },
  )
  scene = frame.render_to_texture(@width, @height, transparent, (edit pass) => {
    pass.camera = camera
    @draw_ground(edit pass, depths, light)
    riverbeds.draw(edit pass, world.valley, depths, light)
    islands.draw(edit pass, world, light)
    @draw_towns(edit pass, world, light)
    draw_works(edit pass, world, beads.all(world, all_lakes), light)
    marks.draw(edit pass, world, hand, chosen, light)
    clouds.draw(edit pass, world.weather.clouds, light)
  })

  finish.show(frame, scene, @viewport)
}

fn Picture.draw_ground(self, edit pass: g.RenderPass, depths: g.Texture, light: Light) {
  pass.fill(pixel => {
    at = pixel.position_2d()
    water.over_land(@land.lit_color(at, light), water.depth_at(depths, at, light), at, light)
  })

  pass.draw_quads(
    @scales,
    :alpha,
    scale => scale.quad(),
    (pixel, scale) => scale.color_at(pixel, depths, light),
  )
}

fn Picture.draw_towns(self, edit pass: g.RenderPass, world: World, light: Light) {
  grid = houses.Grid(world)
  houses.draw_glow(edit pass, grid, light)
  wires.draw(edit pass, world, light)
  houses.draw(edit pass, @houses, grid, light)
}

fn draw_works(edit pass: g.RenderPass, world: World, all_beads: [Bead], light: Light) {
  walls = dams.walls(world)
  dams.draw_tunnels(edit pass, dams.tunnels(world), 1, light)
  beads.draw(edit pass, all_beads, light)
  dams.draw_walls(edit pass, walls, 1, light)
  dams.draw_plumes(edit pass, walls, light)
  marks.draw_followed(edit pass, world, all_beads, light)
}
