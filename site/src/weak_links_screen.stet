// The researchers' list of the weak links.
import extra/data_table { Query }
import ../../share/whales { animal_label }
import ../../src/weak_links { ListedLink }
import ./layout { Shell }
import ./parts { PairLink }

view WeakLinksScreen(edit page: Int = 1, edit page_size: Int = 25) at "/weak-links" in Shell {
  live query = Query { page: @page, page_size: @page_size }
  live found = await Server.weak_links.list(Query { page: @page, page_size: @page_size })
  live columns = [
    data_table.column("pair", "Sightings", sortable: false),
    data_table.column("whale", "Animal", sortable: false),
    data_table.column("author", "By", sortable: false),
    data_table.column("overlap", "Markings in common", sortable: false),
  ]
  live table = data_table.table(
    @found.rows,
    link => "{link.id}",
    @columns,
    @query,
    server_total: @found.total,
    is_loading: @found.query != @query,
    on.query: (@page, @page_size) = (value.page, value.page_size),
  )

  task live { await Server.follow_changes() }

  <title>"Weak links"</title>
  <hgroup>
    <h1>"Weak links"</h1>
    <p>"Each of these matches rests on one person. The least alike come first."</p>
  </hgroup>
  <div class="stack">
    <data_table.Table table={@table} label="Weak links" empty="No match rests on one person.">
      view cell(link, field) { <Cell link={link} field={field}/> }
    </data_table.Table>
    <data_table.Footer table={@table}/>
  </div>
}

view Cell(link: ListedLink, field: Str) {
  match field {
    "pair" => <PairLink first={link.first} second={link.second}/>
    "whale" => <a href="/animals/{link.first}">{animal_label(link.animal)}</a>
    "author" => <bdi>{link.author}</bdi>
    else => "{link.overlap.both} of {link.overlap.either}{if link.is_one_side { "" } else { ", on different sides" }}"
  }
}
