// Each dam's name and output, beside it on the map.
import ../draw/dams { Wall }
import ../map/viewport { Viewport }
import ../play

// `aspect` is the canvas's width over its height.
pub view Labels(aspect: F32) {
  for row in play.outlook.rows {
    wall = Wall(row.at)

    // It goes on the belly's side, below the wall, clear of the spines and the lake.
    beside =
      wall.at + wall.downstream.perpendicular() * (wall.half_width + 24) + wall.downstream * 26
    point = Viewport(aspect).to_canvas(beside)
    <button
      class="plain tag"
      aria-label="{row.name} Dam"
      aria-pressed={play.chosen == row.at}
      style.left="{point.x * 100}%"
      style.top="{point.y * 100}%"
      on.click={play.choose(row.at)}
    >
      {row.name}
      <small>"{play.world.output(row.at)} MW"</small>
    </button>
  }
}
