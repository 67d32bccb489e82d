// The two charts of the coming day. They slide left as the hours pass.
import ../game/outlook { Outlook, Row }
import ../play
import ../rules/gates { hours_in_day }
import ../rules/shortfall { Cause, Shortfall }

// Both are drawn in these units.
const hour_width = 16.0
const plot_width = 384.0
const plot_height = 92.0
const names_width = 50.0

const breakfast = 7
const supper = 19

table landmark(time_of_day: Int) -> Str? {
  1    => "night"
  7    => "breakfast"
  13   => "lunch"
  19   => "supper"
  else => none
}

fn x_of(outlook: Outlook, hour: Int) -> F64 { (F64(hour - outlook.hour) + 0.5) * hour_width }

pub view PowerChart(outlook: Outlook) {
  live tallest = F64(outlook.power.map(power => max(power.demand, power.supply)).max() else 1)

  <svg
    class="power"
    viewBox="0 0 {plot_width} {plot_height + 14.0}"
    role="img"
    aria-label="Supply and demand in the coming day"
  >
    <Sliding outlook={outlook} left={0.0}>
      for power in outlook.power {
        x = x_of(outlook, power.hour) - 7.0
        (wanted, made) =
          (F64(power.demand) / @tallest * plot_height, F64(power.supply) / @tallest * plot_height)
        <rect class="demand" x={x} y={plot_height - wanted} width="14" height={wanted} rx="1.5"/>
        <rect class="supply" x={x} y={plot_height - made} width="14" height={made} rx="1.5"/>
        <Causes
          unmet={power.unmet}
          x={x}
          top={plot_height - wanted}
          scale={plot_height / @tallest}
        />
      }
    </Sliding>
  </svg>
}

// They fill a bar from its `top` down to its supply. `scale` is the height of a megawatt.
view Causes(unmet: Shortfall, x: F64, top: F64, scale: F64) {
  for k, cause in Cause.all key k {
    above = Cause.all[..k].sum(other => unmet.from(other))
    <rect
      class="cause-{cause.name}"
      x={x}
      y={top + F64(above) * scale}
      width="14"
      height={F64(unmet.from(cause)) * scale}
    />
  }
}

// The remedy's line stays when it's empty, or the map would change size as it came and went.
pub view PowerKey(outlook: Outlook) {
  <dl class="key" aria-label="Shortfall in the booked hours">
    for cause in Cause.all {
      <div class="cause-{cause.name}">
        <dt>{cause.label}</dt>
        <dd>"{outlook.unmet.from(cause).with_commas()} " <small>"MWh"</small></dd>
      </div>
    }
  </dl>
  <p class="remedy">
    if outlook.remedy is some(remedy) { {remedy.sentence} }
  </p>
}

// Each dam is a row, and each hour's release is a dot, on red if it's short. The slanting lines
// follow the water that's released for breakfast and for supper down to the next dam.
pub view ReleaseChart(outlook: Outlook) {
  live row_height = plot_height / F64(max(outlook.rows.size, 4))

  <svg
    class="releases"
    viewBox="0 0 {names_width + plot_width} {plot_height + 14.0}"
    role="img"
    aria-label="Each dam's releases in the coming day"
  >
    for number, row in outlook.rows {
      <text
        class="name"
        class.chosen={play.chosen == row.at}
        x={names_width - 6.0}
        y={(F64(number) + 0.5) * @row_height + 3.5}
      >
        {row.name}
      </text>
    }
    <Sliding outlook={outlook} left={names_width}>
      for number, row in outlook.rows {
        <Journeys outlook={outlook} row={row} number={number} row_height={@row_height}/>
      }
      for number, row in outlook.rows {
        y = (F64(number) + 0.5) * @row_height
        for flow in row.flows {
          x = x_of(outlook, flow.hour)
          if flow.is_short {
            <rect
              class="short"
              x={x - 7.0}
              y={y - @row_height * 0.4}
              width="14"
              height={@row_height * 0.8}
              rx="1.5"
            />
          }
          if flow.spilled > 0 {
            <circle
              class="spilled"
              cx={x}
              cy={y}
              r={dot_radius(flow.used + flow.spilled, @row_height) + 0.8}
            />
          }
          <circle class="used" cx={x} cy={y} r={dot_radius(flow.used, @row_height)}/>
        }
      }
    </Sliding>
  </svg>
}

fn dot_radius(parcels: Int, row_height: F64) -> F64 {
  min(F64(parcels).sqrt() * 0.95, min(row_height, hour_width) * 0.5)
}

view Journeys(outlook: Outlook, row: Row, number: Size, row_height: F64) {
  for hour in outlook.hour - hours_in_day..=outlook.hour + hours_in_day {
    if hour % hours_in_day != breakfast and hour % hours_in_day != supper { continue }
    for k, onward in row.onward key k {
      <line
        x1={x_of(outlook, hour)}
        y1={(F64(number) + 0.5) * row_height}
        x2={x_of(outlook, hour + onward.hours)}
        y2={(F64(onward.row) + 0.5) * row_height}
      />
    }
  }
}

// A window on the coming day, with the meals marked along the bottom.
view Sliding(outlook: Outlook, left: F64, children: view()) {
  <svg x={left} width={plot_width} height={plot_height + 14.0}>
    <g transform="translate({F64(play.world.fraction) * -hour_width} 0)">
      for hour in outlook.hour + 2..hours_in_day + outlook.hour - 1 {
        name = landmark(hour % hours_in_day) else continue
        <text class="meal" x={x_of(outlook, hour)} y={plot_height + 11.5}>{name}</text>
      }
      children()
    </g>
  </svg>
}
