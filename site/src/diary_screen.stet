// Who watered what, and when.
import fields
import time { Date }
import extra/data_table
import ../../share/limits { days_on_record }
import ../../src/patios
import ../../src/watering { Tick }
import ./layout { PatioLayout }
import ./pot_parts { UndoButton }
import ./words

// `position` is where the entry's tick is in the query's result.
data Entry { id: Text, position: Size, day: Date, pot: Text, who: Text, effort: Int }

Entry is fields.Fields

fn entries_of(ticks: [Tick]) -> List<Entry> {
  var entries = List<Entry>()
  for position, tick in ticks {
    id = "{tick.id.day} {tick.id.pot_id} {tick.id.recorder_id}"
    entries.push(Entry {
      id,
      position,
      day: tick.id.day,
      pot: tick.pot_name,
      who: tick.who,
      effort: tick.her_effort,
    })
  }

  entries
}

view Diary(patio_id: Text) at "/patios/{patio_id}/diary" in PatioLayout {
  live patio = await Server.patios.overview(patio_id)
  live ticks = await Server.watering.recent(patio_id)
  live columns = [
    data_table.column("pot", "Pot"),
    data_table.column("day", "Day", searchable: false),
    data_table.column("who", "Watered by"),
    data_table.column("effort", "Gardener's effort", numeric: true, searchable: false),
    data_table.actions_column("Undo", width: 130),
  ]
  live table = data_table.table(entries_of(@ticks), entry => entry.id, @columns)

  <title>"Diary"</title>
  <header>
    <hgroup><h1>"Diary"</h1><p>"All the watering of the last {days_on_record} days."</p></hgroup>
  </header>
  <div class="card stack diary">
    <data_table.Search table={@table} label="Find a pot or a person"/>
    <data_table.Table table={@table} label="Waterings" empty="Nothing has been ticked off lately.">
      view cell(entry, field) {
        match field {
          "day" => "{words.day(entry.day, @patio.today)}"
          "effort" => if entry.effort > 0 { "{words.points(entry.effort)}" } else { "None" }
          "actions" => if @ticks.get(entry.position) is some(tick) {
            <UndoButton patio={@patio} tick={tick}/>
          }
          else => "{@table.cell_text(entry, field)}"
        }
      }
    </data_table.Table>
    <data_table.Footer table={@table}/>
  </div>
}
