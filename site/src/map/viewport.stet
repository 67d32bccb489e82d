// Fits the map into the canvas. In a tall window it's turned, so that the river runs down the page.
import shading { Camera2d, Vec2, vec2 }
import ./dragon { map_size }

pub data Viewport { camera: Camera2d, is_turned: Bool }

// `aspect` is the canvas's width over its height.
pub fn Viewport.new(aspect: F32) -> Viewport {
  is_turned = aspect < 0.9
  shape = vec2(if is_turned { 1 / aspect } else { aspect }, 1)
  size = shape * max(map_size.y, map_size.x / shape.x)
  Viewport { camera: Camera2d { top_left: (map_size - size) / 2, size }, is_turned }
}

// Points on the canvas run from (0, 0) at its top left to (1, 1). This gives the same point in the
// picture before it was turned.
pub fn Viewport.unturn(self, point: Vec2) -> Vec2 {
  if @is_turned { vec2(point.y, 1 - point.x) } else { point }
}

pub fn Viewport.to_map(self, point: Vec2) -> Vec2 {
  @camera.top_left + @unturn(point) * @camera.size
}

pub fn Viewport.to_picture(self, at: Vec2) -> Vec2 { (at - @camera.top_left) / @camera.size }

pub fn Viewport.to_canvas(self, at: Vec2) -> Vec2 {
  point = @to_picture(at)
  if @is_turned { vec2(1 - point.y, point.x) } else { point }
}

// The way on the map that's down on the screen, for things that have to stand upright.
pub fn Viewport.down(self) -> Vec2 {
  if @is_turned { vec2(1, 0) } else { vec2(0, 1) }
}

// A way on the map, as it points on the screen.
pub fn Viewport.on_screen(self, way: Vec2) -> Vec2 {
  if @is_turned { vec2(-way.y, way.x) } else { way }
}
