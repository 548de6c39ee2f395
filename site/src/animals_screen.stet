// The researchers' table of animals.
import locale
import extra/data_table { DataTable, FilterOption }
import ../../share/whales { AnimalStatus, animal_label }
import ../../src/animals { Animal }
import ./layout { Shell }
import ./parts { StatusBadge }
import ./sketch { Sketch }
import ./table_query { query_of }

view AnimalsScreen(
  edit search: Text = "",
  edit filter: Text = "",
  edit sort: Text = "",
  edit page: Int = 1,
  edit page_size: Int = 25,
) at "/animals" in Shell {
  live query = query_of(@search, @filter, @sort, @page, @page_size)
  live found = await Server.animals.list(query_of(@search, @filter, @sort, @page, @page_size))

  live columns = [
    data_table.column("animal", "Animal"),
    data_table.column("sighting_count", "Sightings", numeric: true),
    data_table.column("first_seen", "First seen"),
    data_table.column("last_seen", "Last seen"),
    data_table.column("places", "Places", sortable: false, cell_class: "wrap"),
    data_table.column(
      "status",
      "Status",
      sortable: false,
      options: AnimalStatus.all.map(it => FilterOption { value: it.name, label: it.label }),
    ),
  ]
  live table = data_table.table(
    @found.rows,
    it => "{it.animal.number}",
    @columns,
    @query,
    default_sort: "-sighting_count",
    server_total: @found.total,
    is_loading: @found.query != @query,
    on.query: (@search, @filter, @sort, @page, @page_size) = value.parts(),
  )

  task live { await Server.follow_changes() }

  <title>"Animals"</title>
  <header>
    <hgroup>
      <h1>"Animals"</h1>
      <p>"Sightings that are joined by a chain of matches count as one animal."</p>
    </hgroup>
    <div class="row">
      <a class="button" href="/weak-links">"Weak links"</a>
      <a class="button" href="/catalog.csv" download>"Download as a spreadsheet"</a>
    </div>
  </header>
  <DataTable table={@table} label="Animals" empty="Animals appear here once there are sightings.">
    view cell(it, field) {
      <Cell animal={it.animal} status={it.status} field={field}/>
    }
  </DataTable>
}

view Cell(animal: Animal, status: AnimalStatus, field: Str) {
  match field {
    "animal" => <span class="with-thumbnail">
      <Sketch side={animal.latest.side} markings={animal.latest.markings}/>
      <a class="row-link" href="/animals/{animal.number}">{title_of(animal)}</a>
    </span>
    "sighting_count" => "{animal.sighting_count}"
    "first_seen" => "{locale.date(animal.first_seen)}"
    "last_seen" => "{locale.date(animal.latest.date)}"
    "status" => <StatusBadge status={status}/>
    else => "{animal.places.join(" · ")}"
  }
}

pub fn title_of(animal: Animal) -> Text {
  label = animal_label(animal.number)
  if animal.nicknames.is_empty() { label } else { "{label} {animal.nicknames.join(" / ")}" }
}
