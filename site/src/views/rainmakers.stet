// The table of who starts storms and who ends them.
import fields
import extra/data_table { column }
import ../rules/tally { tallies }
import ../station
import ./storm_card { Person }

data Rainmaker { person: Int, name: Text, started: Int, ended: Int, monologues: Int, messages: Int }
Rainmaker is fields.Fields

fn rainmakers() -> List<Rainmaker> {
  counted = tallies(station.weather.storms, station.chat.people.size)
  sent = station.chat.messages_by_person()
  List.filled_by(counted.size, person => Rainmaker {
    person,
    name: station.chat.people[person],
    started: counted[person].started,
    ended: counted[person].ended,
    monologues: counted[person].monologues,
    messages: sent[person],
  })
}

pub view Rainmakers() {
  live rows = rainmakers()
  live most = @rows.map(row => max(row.started, row.ended)).max() else 1
  live columns = [
    column("name", "Coworker"),
    column("started", "Started"),
    column("ended", "Ended"),
    column("monologues", "Monologues"),
    column("messages", "Sent"),
  ]
  live table = data_table.table(@rows, row => "{row.person}", @columns, default_sort: "-started")

  <section class="panel rainmakers">
    <p class="kicker">"The rainmakers"</p>
    <h2>"Who starts them, and who ends them"</h2>
    <data_table.Table table={@table} label="Rainmakers" cards={false}>
      view cell(row, field) {
        match field {
          "name" => <Person person={row.person}/>
          "started" => <Gauge count={row.started} most={@most} color="#ffd25e"/>
          "ended" => <Gauge count={row.ended} most={@most} color="#7fe3ff"/>
          else => "{@table.cell_text(row, field)}"
        }
      }
    </data_table.Table>
    if @rows.size > 25 { <data_table.Footer table={@table}/> }
  </section>
}

view Gauge(count: Int, most: Int, color: Literal) {
  <span class="gauge">
    <i style.width="{count * 90 / most}px" style.background-color={color}></i>
    <span>"{count}"</span>
  </span>
}
