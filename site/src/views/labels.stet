// Each dam's name and output, beside it on the map.
import icons { Icon }
import ../play
import ./label_spots { Label, Screen }

pub view Labels(screen: Screen) {
  live labels = play.outlook.rows.map(row => Label { at: row.at, is_short: row.flows[0].is_short })
  live spots = label_spots.find(@labels, screen)

  for number, row in play.outlook.rows {
    (spot, is_short) = (@spots[number], @labels[number].is_short)
    (point, shift) = (spot.point / screen.map, spot.hook * -100)
    <button
      class="plain tag"
      class.short={is_short}
      aria-label="{row.name} Dam"
      aria-description={if is_short { "Its river is short" } else { none }}
      aria-pressed={play.chosen == row.at}
      style.left="{point.x * 100}%"
      style.top="{point.y * 100}%"
      style.translate="{shift.x}% {shift.y}%"
      on.click={play.choose(row.at)}
    >
      <span>
        if is_short { <Icon name={icons.triangle_alert}/> }
        {row.name}
      </span>
      <small>"{play.world.output(row.at)} MW"</small>
    </button>
  }
}
