// The refused answers that a researcher may want to look into.
import calls
import extra/data_table/pagination { Pagination }
import widgets/relative_time { RelativeTime }
import ../../share/whales { pair_label }
import ../../src/disputes { ListedDispute }
import ./parts { VerdictBadge }

pub view DisputeList(edit page: Int) {
  live disputes = Server.disputes.list(@page)
  live shown = calls.keep_previous(@disputes)

  <section class="disputes" tabindex="-1">
    <h2>"Worth a second look"</h2>
    if @disputes.failure is some(error) {
      <p role="alert">{error.message}</p>
    } else if @shown.value is some(found) {
      <p class="muted">
        if found.count == 0 {
          "When an answer is refused for contradicting others, it's listed here."
        } else {
          "{found.count.with_noun("answer was", "answers were")} refused for contradicting others, which may be wrong themselves."
        }
      </p>
      <ul class="list">
        for it in found.listed key (it.first, it.second, it.author_id) {
          <DisputeRow dispute={it}/>
        }
      </ul>
      if found.page_count > 1 {
        <Pagination page={found.page} page_count={found.page_count} on.change={@page = value}/>
      }
    }
  </section>
}

view DisputeRow(dispute: ListedDispute) {
  live decision = calls.deciding_on(dispute)
  live pair = pair_label(dispute.first, dispute.second)

  <li>
    <div>
      <strong>{@pair}</strong>
      " "
      <VerdictBadge verdict={dispute.verdict}/>
      <small><bdi>{dispute.author}</bdi> ", " <RelativeTime at={dispute.at} is_past={true}/></small>
    </div>
    <a
      class="button small"
      aria-label="Review {@pair}"
      href="/compare/{dispute.first}/{dispute.second}"
    >
      "Review"
    </a>
    <button
      class="small ghost"
      aria-label="Dismiss {dispute.author}'s answer for {@pair}"
      on.click={await Server.disputes.dismiss(@decision.seen)}
    >
      "Dismiss"
    </button>
  </li>
}
