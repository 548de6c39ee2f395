// The researchers' table of sightings.
import calls
import locale
import extra/data_table { DataTable }
import widgets/dialog
import ../../share/whales { Side, sighting_label }
import ../../src/corrections
import ../../src/sightings { Card }
import ./layout { Shell }
import ./same_whale_dialog { SameWhaleDialog }
import ./sketch { Sketch }
import ./table_query { query_of }

view SightingsScreen(
  edit search: Text = "",
  edit filter: Text = "",
  edit sort: Text = "",
  edit page: Int = 1,
  edit page_size: Int = 25,
) at "/sightings" in Shell {
  live query = query_of(@search, @filter, @sort, @page, @page_size)
  live found = await Server.sightings.list(query_of(@search, @filter, @sort, @page, @page_size))

  live sides = Side.all.map(side => data_table.FilterOption { value: side.name, label: side.label })
  live columns = [
    data_table.column("sighting", "Sighting"),
    data_table.column("date", "Date"),
    data_table.column("place", "Place"),
    data_table.column("side", "Side", options: @sides),
    data_table.column("markings", "Markings", sortable: false, cell_class: "wrap"),
  ]
  live table = data_table.table(
    @found.rows,
    card => "{card.number}",
    @columns,
    @query,
    default_sort: "-sighting",
    selectable: true,
    server_total: @found.total,
    is_loading: @found.query != @query,
    on.query: (@search, @filter, @sort, @page, @page_size) = value.parts(),
  )

  // The dialog keeps its own list, so that it stays as it was if a row changes or goes.
  var same_whale_cards: List<Card>? = none

  task live { await Server.follow_changes() }

  <title>"Sightings"</title>
  <header>
    <h1>"Sightings"</h1>
    <a class="button primary" href="/sightings/new">"Add a sighting"</a>
  </header>
  <DataTable table={@table} label="Sightings" empty="No sightings have been entered yet.">
    view buttons() {
      if @table.selected_rows().size >= 2 {
        <button
          on.click={@same_whale_cards = @table.selected_rows().sorted_by(card => card.number)}
        >
          "Same whale"
        </button>
      }
      if not @table.selected_rows().is_empty() {
        <RemoveButton cards={@table.selected_rows()} on.done={@table.clear_selection()}/>
      }
    }
    view cell(card, field) { <Cell card={card} field={field}/> }
  </DataTable>
  if @same_whale_cards is some(cards) {
    <SameWhaleDialog cards={cards} on.close={@same_whale_cards = none}/>
  }
}

view RemoveButton(cards: List<Card>, on.done) {
  live decision = calls.deciding_on(cards)
  live what = cards.size.with_noun("sighting", "sightings")

  <button
    class="danger"
    on.click={
      if await confirm_removal(@what) {
        await Server.corrections.remove(@decision.seen)
        await on.done()
      }
    }
  >
    "Remove {@what}"
  </button>
}

pub fn confirm_removal(what: Str) -> Bool {
  await dialog.confirm(
    "Remove {what}?",
    detail: "Any answers about what's removed are withdrawn, and the catalog regroups. This can't be undone.",
    accept: "Remove for good",
    is_destructive: true,
  )
}

view Cell(card: Card, field: Str) {
  match field {
    "sighting" => <span class="with-thumbnail">
      <Sketch side={card.side} markings={card.markings}/>
      <a class="row-link" href="/sightings/{card.number}">{sighting_label(card.number)}</a>
    </span>
    "date" => "{locale.date(card.date)}"
    "place" => "{card.place}"
    "side" => "{card.side.label}"
    else => "{card.markings.map(marking => marking.label).join(", ")}"
  }
}
