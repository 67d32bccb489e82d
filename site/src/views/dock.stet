// The strip below the map, with the clock, the plan and the account of the water.
import browser
import icons { Icon }
import ../draw/beads { turn_colors }
import ../game/outlook { clock_time }
import ../game/world { gold_turns }
import ../play { Pace }
import ./book
import ./charts { PowerChart, PowerKey, ReleaseChart }
import ./help

// In pixels. It's about one section.
const scroll_step = 290

// A narrow window has an arrow at each end, since a phone shows no scroll bar.
pub view Dock() {
  var strip: HTMLElement? = none
  var is_at_start = true
  var is_at_end = false

  fn scroll(pixels: Int) {
    box = @strip else return
    box.scroll_by(left: pixels)
  }

  fn note_scroll() {
    box = @strip else return
    @is_at_start = box.scroll_left < 1.0
    @is_at_end = box.scroll_left > F64(box.scroll_width - box.client_width - 1)
  }

  <footer class="dock-frame" class.spending={play.world.is_spending}>
    <button
      class="plain arrow"
      class.spent={@is_at_start}
      aria-label="Scroll the dock left"
      on.click={scroll(-scroll_step)}
    >
      <Icon name={icons.chevron_left}/>
    </button>
    <div class="dock" on.mount={@strip = element} on.scroll={note_scroll()}><Sections/></div>
    <button
      class="plain arrow"
      class.spent={@is_at_end}
      aria-label="Scroll the dock right"
      on.click={scroll(scroll_step)}
    >
      <Icon name={icons.chevron_right}/>
    </button>
  </footer>
}

view Sections() {
  <Heading/>
  <section class="booked">
    <h2>
      "Power booked"
      <small class="now">
        "{play.world.towns.supply.with_commas()} of {play.world.towns.demand.with_commas()} MW now"
      </small>
    </h2>
    <PowerChart outlook={play.outlook}/>
    <PowerKey outlook={play.outlook}/>
  </section>
  <section>
    <h2>"Releases booked" <small>"lines follow the water down"</small></h2>
    <ReleaseChart outlook={play.outlook}/>
  </section>
  <Ledger/>
}

view Heading() {
  <section class="heading">
    <h1>"The Same Water, " <em>"Five Times"</em></h1>
    <div class="row">
      <time>"Day {play.world.day()}, {clock_time(play.world.hour)}"</time>
      <div class="segmented" role="group" aria-label="Speed">
        for pace in Pace.all {
          <button
            class="icon small"
            aria-label={pace.label}
            data-tip={pace.label}
            aria-pressed={play.pace == pace}
            on.click={play.set_pace(pace)}
          >
            match pace {
              :paused => <Icon name={icons.pause}/>
              :steady => <Icon name={icons.play}/>
              :fast => <Icon name={icons.fast_forward}/>
            }
          </button>
        }
      </div>
      <button
        class="icon small ghost"
        aria-label="How it works"
        data-tip="How it works"
        on.click={help.open()}
      >
        <Icon name={icons.circle_question_mark}/>
      </button>
    </div>
    <p class="people">
      <strong>"{play.world.towns.people().with_commas()}"</strong> " people, "
      <span><strong>"{play.world.towns.percent_met_today()}%"</strong> " of today's need met"</span>
    </p>
    <button class="small open-book" aria-label="Day book" on.click={book.open()}>
      <Icon name={icons.book_open}/><span>"Day book"</span>
    </button>
    <label class="spend">
      <input
        type="checkbox"
        role="switch"
        checked={play.world.is_spending}
        on.change={play.set_spending(checked)}
      />
      "Spend it today"
    </label>
  </section>
}

view Ledger() {
  <section class="ledger">
    <h2>"Parcels of rain" <small>"{play.world.valley.rained.with_commas()}"</small></h2>
    <dl>
      <div><dt>"stored"</dt><dd>"{play.world.valley.stored().with_commas()}"</dd></div>
      <div><dt>"traveling"</dt><dd>"{play.world.valley.traveling().with_commas()}"</dd></div>
      <div><dt>"at sea"</dt><dd>"{play.world.valley.at_sea.with_commas()}"</dd></div>
    </dl>
    <h2>"Turbines turned"</h2>
    <ol class="turns">
      for turns in 0..=gold_turns {
        <li>
          <Dot turns={turns}/> if turns == gold_turns { "{turns}+" } else { "{turns}" }
        </li>
      }
    </ol>
  </section>
}

// A bead, as the map shows one that has turned so many turbines.
pub view Dot(turns: Size) {
  hex = turn_colors[min(turns, gold_turns)]

  <span class="dot" style.background-color="rgb({hex >> 16} {(hex >> 8) & 255} {hex & 255})"></span>
}
