// Finds each dam's label a spot on the map where nothing covers it. Labels don't shrink with the
// map, so on a small one they compete for room. Places and sizes are in pixels of the screen.
import math { tau }
import shading { Vec2, direction, vec2 }
import ../draw/dams { Wall }
import ../game/sites
import ../map/dragon
import ../map/viewport { Viewport }

// The sizes of the map and of the window.
pub data Screen { map: Vec2, window: Vec2 }

pub data Label { at: Size, is_short: Bool }

// A label is hung from `point` by its edge that's nearest the dam. `hook` is the place on the label
// that's hung, from (0, 0) at its top left to (1, 1).
pub data Spot { point: Vec2, hook: Vec2 }

data Area { from: Vec2, to: Vec2 }

// A spot's cost is about how far it is from its dam. These are added if it covers a wall or another
// label, and if it's over the advice or the ringed parcel's card, which it's drawn in front of.
const cost_of_covering: F32 = 1000
const cost_of_hiding_text: F32 = 50

// A label that has to move also keeps off the river if it can, since it would take a tap there.
const cost_of_hiding_reach: F32 = 6

// The spots depend on nothing that changes by the hour but whether a dam is short, so that labels
// hold still.
pub fn find(labels: [Label], screen: Screen) -> List<Spot> {
  walls = labels.map(label => screen.along_wall(Wall(label.at)))
  texts = screen.room_for_text(labels.size)
  river = dragon.channels.map(at => screen.pixel_of(sites.place(at)))
  var spots = List<Spot>(), taken = List<Area>()
  for number, label in labels {
    size = screen.room_for(label)
    choices = screen.spots_around(Wall(label.at)).map(spot => spot.kept_within(screen.map, size))
    usual = choices[0]
    spot = if cost_of(usual.area(size), taken, walls, texts) == 0 {
      usual
    } else {
      choices.min_by(choice => {
        area = choice.area(size)
        cost = cost_of(area, taken, walls, texts)
          + area.remoteness(walls, number)
          + F32(river.count(point => area.distance_to([point]) == 0)) * cost_of_hiding_reach
        (cost + (choice.point - usual.point).length() * 0.1).to_int_clamped(0, 1_000_000)
      }) else usual
    }

    spots.push(spot)
    taken.push(spot.area(size))
  }

  spots
}

fn cost_of(area: Area, taken: [Area], walls: [List<Vec2>], texts: [Area]) -> F32 {
  covered =
    taken.count(other => other.overlaps(area)) + walls.count(wall => area.distance_to(wall) == 0)
  F32(covered) * cost_of_covering
    + F32(texts.count(text => text.overlaps(area))) * cost_of_hiding_text
}

// How far it is from its own wall, which counts for more where another wall is nearer.
fn Area.remoteness(self, walls: [List<Vec2>], own: Size) -> F32 {
  distance = @distance_to(walls[own])
  distance + walls.sum(wall => max(distance - @distance_to(wall), 0)) * 2
}

// ## Where a label could go

// The first is the usual one. It's on the belly's side, below the wall, clear of the spines and the
// lake. The rest go round the dam, and then farther out.
fn Screen.spots_around(self, wall: Wall) -> List<Spot> {
  List.filled_by(16 * 6, k => {
    turn = direction(F32(k % 16) * tau / 16)
    across = wall.downstream.perpendicular().rotate(turn)
    away = across + wall.downstream.rotate(turn) * 0.5
    lean = @viewport().on_screen(away)
    Spot {
      point: @pixel_of(wall.at + across * wall.half_width + away * 7) + lean * F32(k / 16 * 6),
      hook: (vec2(1, 1) - lean / lean.max_abs_component()) / 2,
    }
  })
}

fn Screen.along_wall(self, wall: Wall) -> List<Vec2> {
  across = wall.downstream.perpendicular() * wall.half_width
  List.filled_by(9, k => @pixel_of(wall.at + across * (F32(k - 4) / 4)))
}

pub fn Screen.viewport(self) -> Viewport { Viewport(@map.x / @map.y) }
fn Screen.pixel_of(self, at: Vec2) -> Vec2 { @viewport().to_canvas(at) * @map }

// ## How much room things need
// Each of these follows the rule of style.css that's named above it, with a little to spare for a
// wide font.

// `@media (max-width: 700px), (max-height: 520px)`
const small_window = vec2(700, 520)

// `main .tag` on a small screen: one line of 10px letters, with 4px of padding at each side.
const letter_width = 7
const narrow_letter_width = 5
const small_label_padding: F32 = 9
const small_label_height: F32 = 15

// `.tag svg`: one letter's height across, with a margin of 2px.
const warning_width = 12

// `main .tag` otherwise: 11px letters, with 6px of padding at each side. `.tag small` adds a second
// line, for the megawatts.
const large_letter_scale: F32 = 1.1
const large_label_padding: F32 = 13
const large_label_height: F32 = 29
const megawatts_width: F32 = 42

// `.advice`: its inset, its padding and one line.
const small_advice_height: F32 = 26
const large_advice_height: F32 = 42

// `.journey` on a small screen: a heading, the last dam and the parcel's whereabouts.
const small_card_size = vec2(205, 62)

// `.corner` otherwise: 222px wide and 10px from the edges, with a line of 12px letters for each
// dam.
const large_card_size = vec2(233, 70)
const card_line_height: F32 = 18

fn Screen.is_small(self) -> Bool { @window.x <= small_window.x or @window.y <= small_window.y }

// `@media (max-width: 700px) and (orientation: portrait)`, which puts the advice above the map, and
// the ringed parcel's card at the left.
fn Screen.is_upright_phone(self) -> Bool { @window.x <= small_window.x and @window.x <= @window.y }

fn Screen.room_for(self, label: Label) -> Vec2 {
  name = sites.name(label.at)
  letters = name.bytes.sum(letter => if letter is 'i' | 'l' | 'r' | 't' {
    narrow_letter_width
  } else {
    letter_width
  })

  width = F32(letters + (if label.is_short { warning_width } else { 0 }))
  if @is_small() { return vec2(width + small_label_padding, small_label_height) }
  vec2(max(width * large_letter_scale, megawatts_width) + large_label_padding, large_label_height)
}

// For a line of advice, and for the ringed parcel's card once that has passed every dam.
fn Screen.room_for_text(self, dam_count: Size) -> List<Area> {
  if @is_upright_phone() {
    return [Area { from: vec2(0, @map.y - small_card_size.y), to: vec2(small_card_size.x, @map.y) }]
  }

  (advice, card) = if @is_small() {
    (small_advice_height, small_card_size)
  } else {
    (large_advice_height, large_card_size + vec2(0, F32(dam_count) * card_line_height))
  }

  [Area { from: Vec2.zero(), to: vec2(@map.x, advice) }, Area { from: @map - card, to: @map }]
}

// ## Areas

fn Spot.area(self, size: Vec2) -> Area {
  from = @point - @hook * size
  Area { from, to: from + size }
}

fn Spot.kept_within(self, map: Vec2, size: Vec2) -> Spot {
  (from, margin) = (@area(size).from, vec2(1, 1))
  Spot { ..self, point: @point + from.min(map - size - margin).max(margin) - from }
}

fn Area.overlaps(self, other: Area) -> Bool {
  @from.x < other.to.x and other.from.x < @to.x and @from.y < other.to.y and other.from.y < @to.y
}

fn Area.distance_to(self, points: [Vec2]) -> F32 {
  var least: F32 = 1e9
  for point in points {
    least = min(least, (point.max(@from).min(@to) - point).length())
  }

  least
}
