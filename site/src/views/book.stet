// The dialog that shows the day book.
import fields
import icons { Icon }
import extra/data_table { Column, Query }
import widgets/dialog
import ../game/day_book { Entry, Growth, days_kept }
import ../play

var is_open = false

pub fn open() { @is_open = true }

// A day, as the table shows it.
data Line {
  day: Text,
  people: Text,
  met: Text,
  growth: Text,
  few_turbines: Text,
  empty_lakes: Text,
  water_saved: Text,
  spilled: Text,
  short_hours: Text,
  rain: Text,
  to_sea: Text,
  held: Text,
}

Line is fields.Fields

table word_for(growth: Growth) -> Str {
  :grew   => "grew"
  :steady => "no change"
  :shrank => "shrank"
}

fn Line.new(entry: Entry) -> Line {
  Entry { day, towns, growth, tally, water } = entry
  Line {
    day: "Day {day}",
    people: towns.people().with_commas(),
    met: "{towns.percent_met_today()}%",
    growth: word_for(growth),
    few_turbines: tally.unmet.few_turbines.with_commas(),
    empty_lakes: tally.unmet.empty_lakes.with_commas(),
    water_saved: tally.unmet.water_saved.with_commas(),
    spilled: tally.spilled.with_commas(),
    short_hours: tally.short_hours.with_commas(),
    rain: water.rain.with_commas(),
    to_sea: water.to_sea.with_commas(),
    held: "{if water.held > 0 { "+" } else { "" }}{water.held.with_commas()}",
  }
}

fn column(field: Str, label: Str, numeric: Bool = true) -> Column {
  data_table.column(field, label, sortable: false, numeric: numeric)
}

pub view Book() {
  if not @is_open { return }

  <dialog.Dialog class="book" aria-label="Day book" on.close={@is_open = false}>
    <h2>
      "Day book"
      <button class="icon small ghost" aria-label="Close the day book" on.click={@is_open = false}>
        <Icon name={icons.x}/>
      </button>
    </h2>
    <Days entries={play.world.book.entries}/>
  </dialog.Dialog>
}

view Days(entries: List<Entry>) {
  live columns = [
    column("day", "Day", numeric: false),
    column("people", "People"),
    column("met", "Need met"),
    column("growth", "Towns then", numeric: false),
    column("few_turbines", "Too few turbines"),
    column("empty_lakes", "Empty lakes"),
    column("water_saved", "Water saved"),
    column("spilled", "Spilled"),
    column("short_hours", "Short hours"),
    column("rain", "Rain"),
    column("to_sea", "To the sea"),
    column("held", "Stored or traveling"),
  ]
  live lines = entries.map(entry => Line(entry))
  live table = data_table.table(@lines, line => line.day, @columns, Query { page_size: days_kept })

  if entries.is_empty() {
    <p>"No day has finished yet. Each midnight adds one."</p>
  } else {
    <p class="muted">
      "The three causes are in MWh short. Water is in parcels, and a day's rain is what came to "
      "the sea plus the change in what's stored or traveling."
    </p>
    <data_table.Table table={@table} label="The last {days_kept} days" class="days pin-first"/>
  }
}
