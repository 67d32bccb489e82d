// Each dam's name and output, beside it on the map.
import icons { Icon }
import shading { vec2 }
import ../draw/dams { Wall }
import ../map/viewport { Viewport }
import ../play

// `aspect` is the canvas's width over its height.
pub view Labels(aspect: F32) {
  for row in play.outlook.rows {
    wall = Wall(row.at)

    // It goes on the belly's side, below the wall, clear of the spines and the lake. It doesn't
    // shrink with the map, so it's hung by its nearer edge, and can't cover the wall at any size.
    across = wall.downstream.perpendicular()
    away = across + wall.downstream * 0.5
    viewport = Viewport(aspect)
    point = viewport.to_canvas(wall.at + across * wall.half_width + away * 7)
    lean = viewport.on_screen(away)
    shift = (lean / lean.max_abs_component() - vec2(1, 1)) * 50
    is_short = play.world.valley.reaches[row.at].is_short()
    <button
      class="plain tag"
      class.short={is_short}
      aria-label="{row.name} Dam"
      aria-description={if is_short { "Its river is short" } else { none }}
      aria-pressed={play.chosen == row.at}
      style.left="{point.x * 100}%"
      style.top="{point.y * 100}%"
      style.translate="{shift.x}% {shift.y}%"
      on.click={play.choose(row.at)}
    >
      <span>
        if is_short { <Icon name={icons.triangle_alert}/> }
        {row.name}
      </span>
      <small>"{play.world.output(row.at)} MW"</small>
    </button>
  }
}
