// The card in the corner of the map. It's about the chosen dam, or else the parcel that's followed.
import icons { Icon }
import ../game/journey { Journey }
import ../game/outlook { clock_time }
import ../game/sites
import ../game/world { day_of }
import ../play
import ../rules/power
import ./dock { Dot }

pub view Card() {
  if play.chosen is some(at) and play.world.valley.reaches[at].dam is not none {
    // Each dam gets new buttons, so a press that began on another's card can't end on them.
    <DamCard key={at} at={at}/>
  } else if play.world.journey is some(journey) {
    <JourneyCard journey={journey}/>
  }
}

view JourneyCard(journey: Journey) {
  <aside class="corner journey" aria-label="The ringed parcel">
    <h2>"The ringed parcel" <small>"no. {(journey.parcel.id + 1).with_commas()}"</small></h2>
    <ol>
      for passing in journey.passings {
        <li>
          <Dot turns={passing.turns}/><small>"{clock_time(passing.hour)} "</small>{passing.deed()}
        </li>
      }
    </ol>
    <p>{journey.status(play.world.valley)}</p>
  </aside>
}

view DamCard(at: Size) {
  live site = play.world.valley.reaches[at].site()
  live level = play.world.valley.reaches[at].lake.size
  live outlet = play.world.valley.reaches[at].outlet()

  <aside class="corner dam" aria-label="The chosen dam">
    <h2>
      "{sites.name(at)} Dam"
      // A tunnel may end just where this comes up, and a quick tap here is then meant.
      <button
        class="icon small ghost"
        aria-label="Close"
        data-allow-double-press=""
        on.click={play.choose(none)}
      >
        <Icon name={icons.x}/>
      </button>
    </h2>
    <div class="facts">
      <p>"The lake holds {@level} of {@site.capacity} parcels."</p>
      <p>"The river is owed {@site.min_flow} an hour."</p>
      if play.world.valley.reaches[at].is_short() {
        <p class="short">
          "The river is getting {play.world.valley.reaches[at].flowing.size} of its {@site.min_flow}."
        </p>
      } else if play.outlook.next_short_hour(at) is some(hour) {
        <p class="short">"It will run short at {clock_time(hour)} on Day {day_of(hour)}."</p>
      }
      if @outlet is some(outlet) {
        <p>
          "A parcel makes {@site.drop} MWh here, or {power.tunnel_drop(play.world.valley, at, outlet)} by tunnel."
        </p>
      } else {
        <p>"A parcel makes {@site.drop} MWh here."</p>
      }
    </div>
    <div class="row">
      <button class="small" on.click={play.remove_dam(at)}>"Take it down"</button>
      if @outlet is not none {
        <button class="small" on.click={play.fill_tunnel(at)}>"Fill the tunnel"</button>
      }
    </div>
  </aside>
}
