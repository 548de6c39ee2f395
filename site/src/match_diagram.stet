// An animal's sightings in order of time, with an arc for each match. It shows where a single
// answer is all that holds two parts of a history together.
import ../../share/whales { pair_label, sighting_label }
import ../../src/answers { ListedAnswer }
import ../../src/sightings { Card }

const spacing = 56
const baseline = 70

pub view MatchDiagram(sightings: [Card], matches: [ListedAnswer]) {
  live width = sightings.size * spacing

  <div class="diagram">
    <svg
      width="{@width}"
      height="{baseline + 42}"
      role="img"
      aria-label="Which sightings are matched"
    >
      for answer in matches {
        <path
          d={arc(x_of(sightings, answer.first), x_of(sightings, answer.second))}
          aria-label={pair_label(answer.first, answer.second)}
        />
      }
      for card in sightings {
        x = x_of(sightings, card.number)
        <circle cx="{x}" cy="{baseline}" r="6"/>
        <text x="{x}" y="{baseline + 22}">{sighting_label(card.number)}</text>
        <text class="year" x="{x}" y="{baseline + 38}">"{card.date.year}"</text>
      }
    </svg>
  </div>
}

fn x_of(sightings: [Card], number: u32) -> Int {
  position =
    sightings.find_where(card => card.number == number) else panic("a match is within one animal")
  position * spacing + spacing / 2
}

// A wider arc is higher, but never reaches the top.
fn arc(one: Int, other: Int) -> Text {
  radius = (one - other).abs() / 2
  height = baseline * radius / (radius + spacing)
  "M{min(one, other)} {baseline}A{radius} {height} 0 0 1 {max(one, other)} {baseline}"
}
