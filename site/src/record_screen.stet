// Every visit that the viewer may see, in a table to search and sort.
import extra/data_table { column }
import ../../src/account
import ../../src/record { VisitRow }
import ./layout { Shell }

view RecordScreen() at "/record" in Shell {
  live me = await Server.account.me()
  live past = await Server.record.mine()

  <title>"Record"</title>
  <hgroup>
    <h1>"Record"</h1>
    <p>"Every visit, with when it was reserved and what became of it."</p>
  </hgroup>
  <VisitTable visits={@past.visits} is_landlord={@me.flat is none}/>
  if not @past.closed.is_empty() {
    <section>
      <h2>"Closed repairs"</h2>
      <ul class="list closed">
        for repair in @past.closed { <li><a href="/repairs/{repair.id}">{repair.title}</a></li> }
      </ul>
    </section>
  }
}

view VisitTable(visits: List<VisitRow>, is_landlord: Bool) {
  live columns = [
    column("title", "Repair", also_shows: ["flats"]),
    column("start", "When", also_shows: ["when"]),
    column("reserved_at", "Reserved", also_shows: ["reserved"]),
    column("status", "Outcome", filter: true, also_shows: ["details"]),
  ]
  live table = data_table.table(visits, row => row.id, @columns, default_sort: "-start")

  <data_table.Toolbar table={@table}/>
  <data_table.Table
    table={@table}
    label="Visits"
    empty="No visit has been reserved yet."
    class="record"
  >
    view cell(row, field) {
      match field {
        "title" => <div>
          if is_landlord {
            <a href="/repairs/{row.repair_id}">{row.title}</a>
          } else {
            <b>{row.title}</b>
          }
          <small>{row.flats}</small>
        </div>
        "start" => "{row.when}"
        "reserved_at" => "{row.reserved}"
        else => <div>{row.status} <small class="note">{row.details}</small></div>
      }
    }
  </data_table.Table>
  <data_table.Footer table={@table}/>
}
