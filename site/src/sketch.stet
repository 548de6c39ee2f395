// A sketch of a whale, drawn from its checklist, so that two descriptions can be compared at a
// glance.
import ../../share/whales { Marking, Side }

pub view Sketch(side: Side, markings: [Marking]) {
  live names = markings.map(marking => marking.label).join(", ")

  <svg class="sketch" viewBox="0 0 400 180" role="img" aria-label="{side.label}: {@names}">
    // The flank is drawn facing left, and mirrored for the right side.
    <g class.mirrored={side == :right}>
      if side == :flukes { <Flukes/> } else { <Flank is_fin_hooked={markings.has(:hooked_fin)}/> }
      for marking in markings key marking {
        <g class="mark" data-marking={marking.name}><Mark marking={marking}/></g>
      }
    </g>
  </svg>
}

view Flank(is_fin_hooked: Bool) {
  <path
    class="skin"
    d="M12 80C30 66 70 54 120 50C160 47 200 48 228 52C270 57 315 68 348 76C358 66 374 54 394 52C386 62 382 72 378 80C382 88 386 98 392 108C374 104 358 94 348 87C315 92 270 108 215 119C160 130 90 126 50 108C30 99 16 90 12 80Z"
  />
  if not is_fin_hooked {
    <path class="skin" d="M216 53C230 48 238 36 248 34C252 42 253 52 266 60Z"/>
  }
  <path
    class="groove"
    d="M14 81C40 82 62 82 76 92M36 96C56 106 80 111 104 112M56 108C72 115 94 119 116 119"
  />
  <circle class="eye" cx="84" cy="86" r="2.4"/>
  <Flipper class="flipper"/>
}

view Flipper(...path) {
  <path
    d="M112 104C128 102 138 110 148 120C164 136 186 150 206 158C208 163 198 164 188 162C156 155 124 134 112 104Z"
    ...
  />
}

view Flukes() {
  <path
    class="skin"
    d="M182 180C184 160 184 146 176 138C140 124 74 108 36 26C68 42 110 36 150 44C172 48 192 52 200 70C208 52 228 48 250 44C290 36 332 42 364 26C326 108 260 124 224 138C216 146 216 160 218 180Z"
  />
}

view Mark(marking: Marking) {
  match marking {
    :hooked_fin => <path class="skin" d="M216 53C226 40 242 22 272 26C254 34 250 48 266 60Z"/>
    :notched_fin => <path class="gap" d="M259 43L247 48L258 51Z"/>
    :white_fin_tip => <path class="white" d="M234 44C239 40 243 36 248 35L250 43Z"/>
    :knuckles => <path class="skin" d="M274 63q7-10 14 2q7-10 14 3q7-10 14 3q7-9 14 4z"/>
    :white_patch => <path
      class="white"
      d="M204 94C212 80 234 84 246 80C262 78 266 92 252 100C236 108 200 114 204 94Z"
    />
    :white_flipper => <Flipper class="white"/>
    :barnacles => <path
      class="barnacles"
      d="M24 87h0M32 89h0M31 95h0M40 90h0M39 98h0M47 95h0M48 102h0"
    />
    :diatoms => <path
      class="film"
      d="M96 66C112 56 140 56 146 66C152 80 140 94 120 94C100 94 86 78 96 66Z"
    />
    :rake_marks => <path class="scar" d="M272 72q12 4 22 18M279 70q12 4 22 17M286 69q12 4 22 16"/>
    :propeller_scars => <path
      class="scar deep"
      d="M164 53q-5 8-1 17M177 53q-5 9-1 19M190 53q-5 9-1 19M203 54q-5 8-1 17"
    />
    :rope_scars => <path class="scar rope" d="M328 72q-4 10 0 19M336 74l5 14M343 76l-8 13"/>
    :shark_bites => <path class="bites" d="M162 88h3M178 100h3M186 84h3M166 110h3"/>
    :white_left => <WhiteLobe/>
    :white_right => <g class="mirrored"><WhiteLobe/></g>
    :white_center => <path class="white" d="M200 78C207 98 207 128 200 154C193 128 193 98 200 78Z"/>
    :left_tip_gone => <MissingTip/>
    :right_tip_gone => <g class="mirrored"><MissingTip/></g>
    :left_notch => <EdgeNotch/>
    :right_notch => <g class="mirrored"><EdgeNotch/></g>
    :raked_flukes => <path
      class="scar rope"
      d="M284 50q2 14 12 28M293 49q2 13 12 26M302 48q2 12 11 23"
    />
    :barnacle_rings => for (x, y) in [(92, 58), (104, 72), (88, 76)] key (x, y) {
      <circle class="ring" cx="{x}" cy="{y}" r="4.5"/>
    }
    :dark_spots => <path class="spots" d="M150 80h0M166 94h0M140 96h0M246 82h0M232 98h0M260 96h0"/>
  }
}

view WhiteLobe() {
  <path class="white" d="M72 52C104 56 148 50 174 68C188 84 184 108 170 120C134 108 94 94 72 52Z"/>
}

view MissingTip() {
  <path class="gap" d="M28 18L70 26L66 42L60 46L61 56L50 60L28 50Z"/>
}

view EdgeNotch() { <path class="gap" d="M122 34L135 60L148 36Z"/> }
