// All of the studio's plates, for a painter.
import locale
import extra/data_table { Query }
import widgets/tabs
import ../../share/rare_letters
import ../../src/studio { Summary }
import ./status { StatusBadge }

table Shelf | label: Str    | empty: Str {
  current   | "In progress" | "Every plate is finished."
  finished  | "Finished"    | "Plates that are fired or canceled will be kept here."
}

fn shelf_of(plate: Summary) -> Shelf {
  if plate.status is :fired | :canceled { :finished } else { :current }
}

pub view Studio() {
  live loaded = Server.studio.list()
  var shelf = Shelf.current

  plates = @loaded else return

  if plates.is_empty() {
    <div class="empty">
      <img src="/rim.svg" alt="" width="120" height="120"/>
      <h2>"No plates yet"</h2>
      <p>"Start one, and name two people who know the family. They each get the form by email."</p>
    </div>
    return
  }
  <Counts plates={plates}/>
  <div class="stack">
    <tabs.Tabs
      id="shelves"
      aria-label="Shelves"
      items={Shelf.all}
      selected={@shelf}
      on.select={@shelf = value}
    >
      view label(tab) { {tab.label} }
    </tabs.Tabs>
    <tabs.Panel id="shelves" class="stack">
      <PlateTable
        key={@shelf}
        plates={plates.filter(plate => shelf_of(plate) == @shelf)}
        empty={@shelf.empty}
      />
    </tabs.Panel>
  </div>
}

view Counts(plates: List<Summary>) {
  <dl class="stats">
    <div><dt>"Ready to lock"</dt><dd>{plates.count(it => it.status == :agreed)}</dd></div>
    <div><dt>"Ready to paint"</dt><dd>{plates.count(it => it.status == :locked)}</dd></div>
    <div>
      <dt>"With the relatives"</dt><dd>{plates.count(it => it.status is :blank | :disputed)}</dd>
    </div>
    <div><dt>"Past their firing day"</dt><dd>{plates.count(it => it.is_late)}</dd></div>
  </dl>
}

view PlateTable(plates: List<Summary>, empty: Str) {
  live columns = [
    data_table.column("name", "Order", cell_class: "wrap", also_shows: ["search_text"]),
    data_table.column("status", "Status", cell_class: "card-top", searchable: false),
    data_table.column("occasion", "Occasion"),
    data_table.column("agreed_lines", "Lines agreed", searchable: false),
    data_table.column("waiting_for", "Waiting for", cell_class: "wrap"),
    data_table.column("firing_day", "Firing day"),
  ]

  var query = Query {}
  live table = data_table.table(
    plates,
    plate => plate.id,
    @columns,
    @query,
    default_sort: "status,firing_day",
    on.query: @query = Query { ..value, search: rare_letters.fold(value.search) },
  )

  <div class="plate-search">
    <data_table.Search table={@table} label="Search orders, relatives and lettering"/>
  </div>
  <data_table.Table table={@table} label="Plates" empty={empty}>
    view cell(plate, field) { <Cell plate={plate} field={field}/> }
  </data_table.Table>
  if (@table.total else 0) > 10 { <data_table.Footer table={@table}/> }
}

view Cell(plate: Summary, field: Str) {
  match field {
    "name" => <a class="row-link" href="/plates/{plate.id}">{plate.name}</a>
    "status" => <StatusBadge status={plate.status}/>
    "occasion" => "{plate.occasion.title}"
    "agreed_lines" => <span class="agreed-lines">"{plate.agreed_lines} of {plate.all_lines}"</span>
    "waiting_for" if not plate.waiting_for.is_empty() => <span class="waiting-for">
      {plate.waiting_for}
    </span>
    "firing_day" if plate.firing_day is some(day) => {
      if plate.is_late {
        <span class="danger">"{locale.date(day)}, passed"</span>
      } else {
        "{locale.date(day)}"
      }
    }
    else => <span class="muted">"–"</span>
  }
}
