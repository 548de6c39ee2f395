// The first screen, which shows how far the catalog has got.
import ../../src/account
import ../../src/overview { Totals }
import ../../src/sample
import ./disputes { DisputeList }
import ./layout { Shell }
import ./sketch { Sketch }

// The page of disputes is in the address, so Back returns to it after she has reviewed one.
view Home(edit page: Int = 1) at "/" in Shell {
  live totals = await Server.overview.totals()
  live is_researcher = await Server.account.is_researcher()

  task live { await Server.follow_changes() }

  <div class="hero">
    <div class="stack">
      <h1>"Have we met this whale before?"</h1>
      if @totals.sightings > 0 {
        <p>
          "Compare two sightings and say whether they show the same animal. Pairs that other answers already settle are skipped, except to get a second opinion on a weak link: a match that rests on one person."
        </p>
        <div class="row"><a class="button primary" href="/match">"Start matching"</a></div>
      } else if @is_researcher {
        <p>
          "The catalog is empty. Enter your first sighting, or try things out with made-up ones."
        </p>
        <div class="row">
          <a class="button primary" href="/sightings/new">"Add a sighting"</a>
          <button on.click={await Server.sample.load()}>"Load a sample catalog"</button>
        </div>
      } else {
        <p>"The researchers haven't entered any sightings yet. Please come back soon."</p>
      }
    </div>
    <Sketch
      side={:left}
      markings={[:hooked_fin, :knuckles, :white_flipper, :barnacles, :rake_marks]}
    />
  </div>
  if @totals.sightings > 0 {
    <Progress totals={@totals} is_researcher={@is_researcher}/>
    if @is_researcher { <DisputeList page={edit @page}/> }
  }
}

view Progress(totals: Totals, is_researcher: Bool) {
  live parts = [
    (Part.answered, totals.answered_pairs),
    (Part.skipped, totals.skipped_pairs),
    (Part.open, totals.open_pairs),
  ]
  live pair_count = @parts.sum(part => part.1)
  live widths = bar_widths(@parts.map(part => part.1))

  <dl class="stats">
    <div><dt>"Sightings"</dt><dd>{totals.sightings.with_commas()}</dd></div>
    <div><dt>"Animals so far"</dt><dd>{totals.animals.with_commas()}</dd></div>
    <div><dt>"Seen more than once"</dt><dd>{totals.resighted_animals.with_commas()}</dd></div>
    <div>
      <dt>
        if is_researcher { <a href="/weak-links">"Weak links"</a> } else { "Weak links" }
      </dt>
      <dd>{totals.weak_links.with_commas()}</dd>
    </div>
  </dl>
  <section class="stack">
    <h2>"{@pair_count.with_noun("pair", "pairs")} of similar sightings"</h2>
    <svg
      class="bar"
      viewBox="0 0 {max(@widths.sum(), 1)} 1"
      preserveAspectRatio="none"
      aria-hidden="true"
    >
      for i, (part, _) in @parts key part {
        <rect class={part.name} x="{@widths[..i].sum()}" width="{@widths[i]}" height="1"/>
      }
    </svg>
    <ul class="legend">
      for (part, count) in @parts key part {
        <li>
          <span class={part.name}></span><strong>{count.with_commas()}</strong>" {part.label}"
        </li>
      }
    </ul>
  </section>
}

// A browser can't draw a length of tens of millions, so a large catalog has several pairs to a
// unit.
fn bar_widths(counts: [Int]) -> List<Int> {
  pairs_per_unit = 1 + counts.sum() / 1_000_000
  counts.map(count => count / pairs_per_unit)
}

table Part | label: Str {
  answered | "answered"
  skipped  | "skipped, since the answer follows from others"
  open     | "still open"
}
