// The table of who starts storms and who ends them, and the list of who is muted.
import fields
import extra/data_table { column }
import ../colors { ended_color, started_color }
import ../replay
import ../rules/tally { tallies }
import ../station
import ./person { Person }

data Rainmaker { person: Int, name: Text, started: Int, ended: Int, monologues: Int, messages: Int }
Rainmaker is fields.Fields

live sent = station.chat.messages_by_person()

fn rainmakers() -> List<Rainmaker> {
  counted = tallies(station.weather.storms, station.chat.people.size)
  station.remaining.map(person => Rainmaker {
    person,
    name: station.chat.people[person],
    started: counted[person].started,
    ended: counted[person].ended,
    monologues: counted[person].monologues,
    messages: @sent[person],
  })
}

pub view Rainmakers() {
  // This tells a screen reader what the last press did.
  var news = ""

  live rows = rainmakers()
  live most = @rows.map(row => max(row.started, row.ended)).max() else 1
  live columns = [
    column("name", "Coworker"),
    column("started", "Started"),
    column("ended", "Ended"),
    column("monologues", "Monologues"),
    column("messages", "Sent"),
    data_table.actions_column("Muting", width: 80),
  ]
  live table = data_table.table(@rows, row => "{row.person}", @columns, default_sort: "-started")
  live in_view = @table.page.map(row => row.record.person)

  fn set_muted(person: Int, is_muted: Bool) {
    replay.scrub_to(0)
    station.set_muted(person, is_muted)
    @news = "{if is_muted { "Muted" } else { "Unmuted" }} {station.chat.people[person]}."
  }

  // A button goes when it's pressed, so the focus passes to the one that takes its place.
  fn mute(person: Int) {
    place = @in_view.find(person) else return
    set_muted(person, true)
    if @rows.size == 1 { return Window.focus("unmute-{person}") }
    Window.focus("mute-{nearest(@in_view, place)}")
  }

  fn unmute(person: Int) {
    place = station.muted.find(person) else return
    set_muted(person, false)
    if not station.muted.is_empty() {
      return Window.focus("unmute-{nearest(station.muted, place)}")
    }

    // The person's row may be on another page of the table.
    Window.focus("mute-{if @in_view.has(person) { person } else { @in_view[@in_view.size - 1] }}")
  }

  <section class="panel rainmakers">
    <p class="kicker">"The rainmakers"</p>
    <h2>"Who starts them, and who ends them"</h2>
    <data_table.Table table={@table} label="Rainmakers" cards={false}>
      view cell(row, field) {
        match field {
          "name" => <Person person={row.person}/>
          "started" => <Gauge count={row.started} most={@most} color={started_color}/>
          "ended" => <Gauge count={row.ended} most={@most} color={ended_color}/>
          "actions" => <button
            id="mute-{row.person}"
            class="small"
            aria-label="Mute {row.name}"
            disabled={@rows.size == 1}
            on.click={mute(row.person)}
          >
            "Mute"
          </button>
          else => "{@table.cell_text(row, field)}"
        }
      }
    </data_table.Table>
    // This counts the muted too, or muting could take away the way to the table's other pages.
    if station.chat.people.size > 25 { <data_table.Footer table={@table}/> }
    if not station.muted.is_empty() { <MutedList on.unmute={unmute(value)}/> }
    <p class="sr-only" aria-live="polite">{@news}</p>
  </section>
}

fn nearest(people: [Int], place: Int) -> Int { people[min(place, people.size - 1)] }

view MutedList(on.unmute: Int) {
  <h3>"Muted"</h3>
  <ul class="list muted-people">
    for person in station.muted {
      <li>
        <div>
          <Person person={person}/>" "
          <small>{@sent[person].with_noun("message", "messages")}</small>
        </div>
        <button
          id="unmute-{person}"
          class="small"
          aria-label="Unmute {station.chat.people[person]}"
          on.click={on.unmute(person)}
        >
          "Unmute"
        </button>
      </li>
    }
  </ul>
}

view Gauge(count: Int, most: Int, color: Literal) {
  <span class="gauge">
    <i style.width="{count * 90 / most}px" style.background-color={color}></i>
    <span>"{count}"</span>
  </span>
}
