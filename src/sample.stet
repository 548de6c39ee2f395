// A made-up catalog, for trying the app out.
import calls
import random
import time
import server/backend { Staff, Tx }
import ../share/whales { Marking, Side, Verdict }
import ./queue { Queue }
import ./recording
import ./sightings { Entry, all_looks }
import ./state { Answer, Place, Remarks, SightingNumber, State }

data Whale { side: Side, markings: List<Marking>, remarks: Remarks }

// Some of these look much alike, so that there are pairs to tell apart.
const pod: List<Whale> = [
  whale(:flukes, [:white_left, :white_right, :left_notch, :dark_spots], "Spots form a triangle."),
  whale(:flukes, [:white_left, :white_right, :right_notch, :dark_spots], "Faint, scattered spots."),
  whale(:flukes, [:white_center, :right_tip_gone, :raked_flukes, :barnacle_rings], "Ragged stump."),
  whale(:flukes, [:white_center, :left_tip_gone, :raked_flukes, :barnacle_rings], "Lifts high."),
  whale(:flukes, [:white_right, :left_notch, :right_notch, :raked_flukes], "Deeply serrated edge."),
  whale(:left, [:hooked_fin, :white_patch, :white_flipper, :barnacles], "Patch like a bean."),
  whale(:left, [:hooked_fin, :white_patch, :white_flipper, :shark_bites], "Small, perhaps young."),
  whale(:left, [:notched_fin, :knuckles, :propeller_scars, :diatoms], "Four healed cuts."),
  whale(:left, [:notched_fin, :knuckles, :rope_scars, :diatoms], "Thin behind the blowholes."),
  whale(
    :right,
    [:white_fin_tip, :rake_marks, :rope_scars, :barnacles],
    "Large, often with a calf.",
  ),
  whale(:right, [:white_fin_tip, :rake_marks, :knuckles, :barnacles], "Fin leans to the left."),
  whale(:right, [:hooked_fin, :propeller_scars, :shark_bites, :white_flipper], "Very dark skin."),
]

fn whale(side: Side, markings: List<Marking>, remarks: Remarks) -> Whale {
  Whale { side, markings, remarks }
}

const feeding_grounds: List<Place> = ["Frederick Sound", "Glacier Bay", "Icy Strait", "Sitka Sound"]
const breeding_grounds: List<Place> = ["Auʻau Channel, Maui", "Penguin Bank, Molokaʻi"]

const sighting_count = 60
const answer_count = 36

// Adds the sightings, and answers for some of their pairs in the researcher's own name.
export mutation load(staff: Staff, edit db: State, edit tx: Tx) {
  if db.sightings.size() > 0 {
    fail calls.invalid("The sample only goes in an empty catalog.")
  }

  var rng = random.new(7)
  var seen = List.filled_by(sighting_count, i => {
    (i % pod.size, sight(pod[i % pod.size], edit rng, time.date(tx.now).year))
  })

  seen.sort_by(((_, entry)) => entry.date)
  var whale_of = Map<SightingNumber, Int>()
  for (index, entry) in seen {
    whale_of[sightings.enter(staff, edit db, tx.now, entry)] = index
  }

  for turn in 0..answer_count {
    (queue, grouping) = (Queue { seed: u32(turn) }, db.grouping())
    pair = queue.choose_open_pair(
      all_looks(db),
      it => grouping.known_same(it.first, it.second) is none,
    ) else return
    verdict = if whale_of[pair.first] == whale_of[pair.second] { Verdict.same } else { :different }

    // They're dated yesterday, so that they don't count toward her own session.
    _ = recording.record(edit db, Answer { pair, verdict, author_id: tx.user_id, at: tx.now - 24h })
  }
}

// Describes the whale on a day in the last six years. An observer often misses a marking, and
// sometimes notes one that doesn't last.
fn sight(seen: Whale, edit rng: random.Rng, this_year: Int) -> Entry {
  var markings = copy seen.markings
  if rng.below(3) == 0 { _ = markings.remove(rng.below(markings.size)) }
  if rng.below(3) == 0 { markings.push(one_of(seen.side.checklist(), edit rng)) }

  is_winter = rng.below(3) == 0
  month = rng.below(3) + if is_winter { 1 } else { 6 }
  Entry {
    date: time.Date.of(this_year - 1 - rng.below(6), month, 1 + rng.below(28))
      else panic("every month has 28 days"),
    place: if is_winter {
      one_of(breeding_grounds, edit rng)
    } else {
      one_of(feeding_grounds, edit rng)
    },
    side: seen.side,
    markings,
    remarks: if rng.below(2) == 0 { "" } else { seen.remarks },
    field_notes: "This is sample data.",
  }
}

fn one_of<T: Copy + Owned>(choices: [T], edit rng: random.Rng) -> T {
  copy choices[rng.below(choices.size)]
}
