// The table of every storm, from which any one can be replayed.
import fields
import extra/data_table { column }
import ../replay
import ../rules/kinds { kind_of }
import ../station
import ../wording

data Entry {
  number: Int,
  began: Int,
  kind: Text,
  starter: Text,
  ender: Text,
  messages: Int,
  seconds: Int,
}

Entry is fields.Fields

fn entry_for(index: Int) -> Entry {
  storm = station.weather.storms[index]
  Entry {
    number: index + 1,
    began: storm.first().at,
    kind: kind_of(storm).label,
    starter: station.chat.people[storm.first().sender],
    ender: station.chat.people[storm.last().sender],
    messages: storm.messages.size,
    seconds: storm.seconds(),
  }
}

fn watch(entry: Entry) {
  replay.watch_storm(entry.number - 1)
  Window.scroll_to("screen")
}

pub view StormLog() {
  var query = data_table.Query { page_size: 10 }

  live entries = List.filled_by(station.weather.storms.size, index => entry_for(index))
  live columns = [
    column("number", "Storm"),
    column("began", "Began", searchable: false),
    column("kind", "Kind", filter: true),
    column("starter", "Started by", filter: true),
    column("ender", "Ended by", filter: true),
    column("messages", "Messages"),
    column("seconds", "Lasted", searchable: false),
  ]
  live table = data_table.table(
    @entries,
    entry => "{entry.number}",
    @columns,
    @query,
    on.query: @query = value,
  )

  <section class="panel log">
    <p class="kicker">"The log"</p>
    <h2>"Every storm on record"</h2>
    <data_table.Toolbar table={@table}/>
    <data_table.Table table={@table} label="Storms">
      view cell(entry, field) {
        match field {
          "number" => <button class="link" on.click={watch(entry)}>
            "Watch storm {entry.number}"
          </button>
          "began" => "{wording.moment(entry.began, station.chat.has_dates)}"
          "seconds" => "{wording.span(entry.seconds)}"
          else => "{@table.cell_text(entry, field)}"
        }
      }
    </data_table.Table>
    <data_table.Footer table={@table}/>
  </section>
}
