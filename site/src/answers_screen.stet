// The table of answers, which has everyone's for a researcher, and a volunteer's own for her.
import locale
import extra/data_table { DataTable, FilterOption }
import ../../share/whales { Verdict, pair_label }
import ../../src/answers { ListedAnswer }
import ./layout { Shell }
import ./parts { PairLink, VerdictBadge }
import ./table_query { query_of }
import ./withdraw_dialog { WithdrawButton }

view AnswersScreen(
  edit search: Text = "",
  edit filter: Text = "",
  edit sort: Text = "",
  edit page: Int = 1,
  edit page_size: Int = 25,
) at "/answers" in Shell {
  live query = query_of(@search, @filter, @sort, @page, @page_size)
  live found = await Server.answers.list(query_of(@search, @filter, @sort, @page, @page_size))

  live columns = answer_columns() + [data_table.actions_column("Withdraw", width: 110)]
  live table = data_table.table(
    @found.rows,
    answer => "{answer.id}",
    @columns,
    @query,
    default_sort: "-at",
    selectable: true,
    server_total: @found.total,
    is_loading: @found.query != @query,
    on.query: (@search, @filter, @sort, @page, @page_size) = value.parts(),
  )
  live chosen = @table.selected_rows().filter(it => it.status == :standing)

  task live { await Server.follow_changes() }

  task untick_withdrawn {
    restart on withdraw_dialog.done_count

    @table.clear_selection()
  }

  <title>"Answers"</title>
  <hgroup>
    <h1>"Answers"</h1>
    <p>"Search by a volunteer or a sighting. Withdrawing an answer regroups the catalog."</p>
  </hgroup>
  <DataTable table={@table} label="Answers" empty="Nobody has answered yet.">
    view buttons() {
      if not @chosen.is_empty() {
        <button class="danger" on.click={withdraw_dialog.open(@chosen)}>
          "Withdraw {@chosen.size.with_noun("answer", "answers")}"
        </button>
      }
    }
    view cell(answer, field) {
      if field == "pair" {
        <PairLink first={answer.first} second={answer.second}/>
      } else if field != "actions" {
        <Cell answer={answer} field={field}/>
      } else if answer.status == :standing {
        <WithdrawButton answer={answer}/>
      }
    }
  </DataTable>
}

view MyAnswersScreen(
  edit search: Text = "",
  edit filter: Text = "",
  edit sort: Text = "",
  edit page: Int = 1,
  edit page_size: Int = 25,
) at "/my-answers" in Shell {
  live query = query_of(@search, @filter, @sort, @page, @page_size)
  live found = await Server.answers.mine(query_of(@search, @filter, @sort, @page, @page_size))

  live columns = answer_columns().filter(column => column.field != "author")
  live table = data_table.table(
    @found.rows,
    answer => "{answer.id}",
    @columns,
    @query,
    default_sort: "-at",
    server_total: @found.total,
    is_loading: @found.query != @query,
    on.query: (@search, @filter, @sort, @page, @page_size) = value.parts(),
  )

  <title>"Your answers"</title>
  <h1>"Your answers"</h1>
  <DataTable table={@table} label="Your answers" empty="You haven't answered for any pairs yet.">
    view cell(answer, field) { <Cell answer={answer} field={field}/> }
  </DataTable>
}

fn answer_columns() -> List<data_table.Column> {
  verdicts = Verdict.all.map(it => FilterOption { value: it.name, label: it.label })
  statuses = [
    FilterOption { value: "standing", label: "Standing" },
    FilterOption { value: "withdrawn", label: "Withdrawn" },
  ]

  [
    data_table.column("pair", "Sightings"),
    data_table.column("verdict", "Answer", options: verdicts, cell_class: "card-top"),
    data_table.column("author", "By"),
    data_table.column("at", "When"),
    data_table.column("status", "Status", options: statuses, cell_class: "wrap"),
  ]
}

view Cell(answer: ListedAnswer, field: Str) {
  match field {
    "pair" => "{pair_label(answer.first, answer.second)}"
    "verdict" => <VerdictBadge verdict={answer.verdict}/>
    "author" => <bdi>{answer.author}</bdi>
    "at" => "{locale.date_time(answer.at)}"
    else => if answer.status == :standing {
      "Standing"
    } else {
      <span class="muted">
        {answer.note.before} <bdi>{answer.note.name}</bdi> {answer.note.after}
      </span>
    }
  }
}
