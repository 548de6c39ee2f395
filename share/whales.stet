// The words in which a whale is described. The server and the page both use them.

pub table Side | label: Str {
  left         | "Left side"
  right        | "Right side"
  flukes       | "Flukes"
}

// The checklist, for humpbacks. A marking is either on the flukes or on a flank.
pub table Marking | label: Str               | is_on_flukes: Bool {
  hooked_fin      | "Hooked dorsal fin"      | false
  notched_fin     | "Notch in dorsal fin"    | false
  white_fin_tip   | "White fin tip"          | false
  knuckles        | "Knuckles on tail stock" | false
  white_patch     | "White flank patch"      | false
  white_flipper   | "White flipper"          | false
  barnacles       | "Barnacles on jaw"       | false
  diatoms         | "Yellow diatom film"     | false
  rake_marks      | "Orca rake marks"        | false
  propeller_scars | "Propeller scars"        | false
  rope_scars      | "Rope scars"             | false
  shark_bites     | "Cookiecutter bites"     | false
  white_left      | "White left lobe"        | true
  white_right     | "White right lobe"       | true
  white_center    | "White center line"      | true
  left_tip_gone   | "Left tip missing"       | true
  right_tip_gone  | "Right tip missing"      | true
  left_notch      | "Notch in left edge"     | true
  right_notch     | "Notch in right edge"    | true
  raked_flukes    | "Rake marks on flukes"   | true
  barnacle_rings  | "Barnacle rings"         | true
  dark_spots      | "Dark spots"             | true
}

pub fn Marking.shows_on(self, side: Side) -> Bool { @is_on_flukes == (side == :flukes) }

pub fn Side.checklist(self) -> List<Marking> {
  Marking.all.filter(marking => marking.shows_on(self))
}

pub table Verdict | label: Str {
  same            | "Same"
  different       | "Different"
  unsure          | "Unsure"
}

pub table AnimalStatus | label: Str {
  seen_once            | "Seen once"
  disputed             | "Disputed"
  unconfirmed          | "Unconfirmed"
  confirmed            | "Confirmed"
}

pub fn sighting_label(number: Int) -> Text { "S-{number}" }

pub fn pair_label(first: Int, second: Int) -> Text {
  "{sighting_label(first)} and {sighting_label(second)}"
}

// An animal goes by the lowest number among its sightings.
pub fn animal_label(number: Int) -> Text { "W-{number}" }
