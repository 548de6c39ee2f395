// A plain model of the catalog, written from NOTES.md, which main.tests runs beside the server. It
// only remembers what was seen and who said what, and finds what follows by trying every way that
// its sightings could be whales. It calls none of the server's code.
import ../share/whales { AnimalStatus, Marking, Side, Verdict }
import ./judgments { Judgment }

pub type Few = u32 where it < 5

// Tries every way of giving five sightings a whale each. This checks the proofs' own definitions.
pub fn some_world_fits(judgments: [Judgment]) -> Bool {
  for code in 0..120 {
    world = [0, code % 2, code / 2 % 3, code / 6 % 4, code / 24]
    if judgments.all(it => (world[it.first] == world[it.second]) == it.is_same) { return true }
  }

  false
}

// Of these, only Rae is a researcher.
pub type Who = ann | bo | rae

pub data Appearance { side: Side, markings: List<Marking> }

pub type Fate = stands | doubted | dropped

pub data Claimed { who: Who, first: u32, second: u32, verdict: Verdict }
pub data Said { claimed: Claimed, minute: Int, fate: Fate = :stands }

pub data Model {
  // It holds up to five, which is as many as `some_world_fits` can try.
  sightings: Map<u32, Appearance> = Map(),
  // An answer's id is its position plus 1.
  record: List<Said> = [],
  refused: List<Claimed> = [],
  // Unlike those, these stay when they're dismissed, or their author answers otherwise.
  ever_refused: List<Claimed> = [],
  // Each is with the sighting that holds it.
  nicknames: List<(u32, Text)> = [],
  minute: Int = 0,
}

pub fn Claimed.is_about(self, number: u32) -> Bool { @first == number or @second == number }
pub fn Claimed.pair(self) -> (u32, u32) { (@first, @second) }

pub fn Model.numbers(self) -> List<u32> { @sightings.keys().sorted() }

pub fn Model.standing(self) -> List<Claimed> {
  @record.filter(it => it.fate == :stands).map(it => it.claimed)
}

pub fn Model.standing_ids(self) -> List<Int> {
  List.filled_by(@record.size, i => i + 1).filter(id => @record[id - 1].fate == :stands)
}

pub fn Model.could_be(self, first: u32, second: u32, verdict: Verdict) -> Bool {
  numbers = @numbers()
  all = @standing() + [Claimed { who: :rae, first, second, verdict }]
  judgments = all.filter(it => it.verdict != :unsure).map(it => Judgment {
    first: u32(numbers.find(it.first) else never),
    second: u32(numbers.find(it.second) else never),
    is_same: it.verdict == :same,
  })

  some_world_fits(judgments)
}

pub fn Model.is_open(self, first: u32, second: u32) -> Bool {
  @could_be(first, second, :same) and @could_be(first, second, :different)
}

pub fn Model.animal_with(self, number: u32) -> List<u32> {
  @numbers().filter(other => not @could_be(number, other, :different))
}

pub fn Model.animals(self) -> List<List<u32>> {
  Set.of(@numbers().map(it => @animal_with(it))).into_list()
}

// The standing matches whose sightings wouldn't be one animal if their author had never answered.
pub fn Model.weak_links(self) -> List<Claimed> {
  @standing().filter(it => {
    it.verdict == :same and @without(it.who).could_be(it.first, it.second, :different)
  })
}

// The catalog that everyone else's matches would make.
pub fn Model.without(self, who: Who) -> Model {
  record = @record.filter(it => it.claimed.who != who and it.claimed.verdict == :same)
  Model { sightings: @sightings, record }
}

// The percentage of their markings that they share, or 0 if they show different sides.
pub fn Model.likeness(self, first: u32, second: u32) -> Int {
  if @sightings[first].side == @sightings[second].side { @share(first, second) } else { 0 }
}

pub fn Model.share(self, first: u32, second: u32) -> Int {
  (one, other) = (@sightings[first], @sightings[second])
  shared = one.markings.count(it => other.markings.has(it))
  either = one.markings.size + other.markings.size - shared
  100 * shared / either
}

pub fn Model.similar_pairs(self) -> List<(u32, u32)> {
  numbers = @numbers()
  all = numbers.flat_map(first => numbers.map(second => (first, second)))
  all.filter(((first, second)) => first < second and @likeness(first, second) >= 50)
}

pub fn Model.may_compare(self, who: Who, pair: (u32, u32)) -> Bool {
  who == :rae or @similar_pairs().has(pair)
}

pub fn Model.may_answer(self, who: Who, pair: (u32, u32)) -> Bool {
  has_spoken =
    @record.any(it => it.claimed.who == who and it.claimed.pair() == pair and it.fate != :dropped)
  not has_spoken and not @is_left_to_others(who, pair) and @may_compare(who, pair)
}

pub fn Model.is_barred_among(self, who: Who, numbers: [u32]) -> Bool {
  numbers.any(one => numbers.any(other => one < other and not @may_answer(who, (one, other))))
}

// Whether it has a sighting in each of two animals that hold those of a doubted answer of hers.
fn Model.is_left_to_others(self, who: Who, pair: (u32, u32)) -> Bool {
  for Said { claimed, fate, .. } in @record {
    if claimed.who != who or fate != :doubted or claimed.verdict == :unsure { continue }
    if not @sightings.has(claimed.first) or not @sightings.has(claimed.second) { continue }
    animals = [@animal_with(claimed.first), @animal_with(claimed.second)]
    has_one_in_each = animals.all(it => it.has(pair.0) or it.has(pair.1))
    if animals[0] != animals[1] and has_one_in_each { return true }
  }

  false
}

pub fn Model.was_doubted_within(self, who: Who, number: u32) -> Bool {
  animal = @animal_with(number)
  @record.any(it => {
    it.claimed.who == who
      and it.fate == :doubted
      and it.claimed.verdict != :unsure
      and animal.has(it.claimed.first)
      and animal.has(it.claimed.second)
  })
}

pub fn Model.checks_due(self, who: Who) -> List<(u32, u32)> {
  @weak_links().map(it => it.pair()).filter(pair => {
    @similar_pairs().has(pair)
      and @may_answer(who, pair)
      and not @was_doubted_within(who, pair.0)
      and not @disputes().any(it => it.pair() == pair)
      and not @ever_refused.has(Claimed { who, first: pair.0, second: pair.1, verdict: :different })
  })
}

// Any of these may be the next pair that she's asked about.
pub fn Model.first_in_line(self, who: Who) -> List<(u32, u32)> {
  open = @similar_pairs().filter(it => @is_open(it.0, it.1) and @may_answer(who, it))
  checks = @checks_due(who)
  is_third = (@record.count(it => it.claimed.who == who) + 1) % 3 == 0
  is_check = open.is_empty() or (is_third and not checks.is_empty())
  due = if is_check { checks } else { open }
  best = due.map(it => @place_in_line(it, is_check)).min()
  due.filter(it => @place_in_line(it, is_check) == best)
}

fn Model.place_in_line(self, pair: (u32, u32), is_check: Bool) -> (Int, Int) {
  stumped = @standing().count(it => it.pair() == pair and it.verdict == :unsure)
  likeness = @likeness(pair.0, pair.1)
  (stumped, if is_check { likeness } else { -(likeness / 10) })
}

// Returns whether it's saved.
pub fn Model.answer(edit self, claimed: Claimed) -> Bool {
  is_possible = @could_be(claimed.first, claimed.second, claimed.verdict)
  @refused.retain(it => it.who != claimed.who or it.pair() != claimed.pair())
  if is_possible { @record.push(Said { claimed, minute: @minute }) } else { @refused.push(claimed) }
  if not is_possible { @ever_refused.push(claimed) }

  is_possible
}

// Rae's "Same whale", one match at a time. Returns how many there were, or else keeps none of them.
pub fn Model.use_same_whale(edit self, numbers: [u32]) -> Int? {
  var trial = copy self, count = 0
  lowest = numbers.min() else never
  for number in numbers.sorted() {
    if trial.animal_with(lowest).has(number) { continue }
    claimed = Claimed { who: :rae, first: lowest, second: number, verdict: :same }
    if not trial.may_answer(:rae, claimed.pair()) or not trial.answer(claimed) { return none }
    count += 1
  }

  self = trial
  count
}

// Another researcher, who never answers, can doubt Rae too.
pub fn Model.withdraw(edit self, id: Int, is_by_rae: Bool) {
  edit said = @record[id - 1]
  said.fate = if is_by_rae and said.claimed.who == :rae { :dropped } else { :doubted }
}

// Returns whether she could.
pub fn Model.take_back(edit self, who: Who, id: Int) -> Bool {
  said = copy @record[id - 1]
  may = said.claimed.who == who and said.fate == :stands and @minute - said.minute < 10
  if may { @record[id - 1].fate = :dropped }
  may
}

// With none, the sighting is removed.
pub fn Model.change(edit self, number: u32, appearance: Appearance?) {
  if @sightings.get(number) == appearance { return }
  for edit said in @record {
    if said.fate == :stands and said.claimed.is_about(number) { said.fate = :dropped }
  }

  @refused.retain(it => not it.is_about(number))
  @ever_refused.retain(it => not it.is_about(number))
  if appearance is some(it) { @sightings[number] = it } else { _ = @sightings.swap_remove(number) }
}

pub fn Model.disputes(self) -> List<Claimed> {
  @refused.filter(it => not @could_be(it.first, it.second, it.verdict))
}

pub fn Model.status_of(self, number: u32) -> AnimalStatus {
  animal = @animal_with(number)
  if animal.size == 1 { return :seen_once }
  if @disputes().any(it => animal.has(it.first) and animal.has(it.second)) { return :disputed }
  if @weak_links().any(it => animal.has(it.first)) { :unconfirmed } else { :confirmed }
}

pub fn Model.dismiss(edit self, who: Who, pair: (u32, u32)) {
  @refused.retain(it => it.who != who or it.pair() != pair)
}

pub fn Model.nicknames_of(self, number: u32) -> List<Text> {
  animal = @animal_with(number)
  Set.of(@nicknames.filter(it => animal.has(it.0)).map(it => it.1)).into_list().sorted()
}

pub fn Model.rename(edit self, number: u32, nickname: Str) {
  animal = @animal_with(number)
  @nicknames.retain(it => not animal.has(it.0))
  if nickname != "" { @nicknames.push((animal[0], nickname)) }
}

pub fn Model.remove(edit self, numbers: [u32]) {
  @nicknames = @nicknames.filter_map(((holder, nickname)) => {
    left = @animal_with(holder).filter(it => not numbers.has(it))
    some((if left.has(holder) { holder } else { try left.min() }, nickname))
  })

  for number in numbers { @change(number, none) }
}
