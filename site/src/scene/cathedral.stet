// The south face of the cathedral, and the trees beside it.
import ../rules/building { Bay }

pub const ground = 232
pub const level_height = 26

// Where each bay's wall begins and ends.
pub table wall(bay: Bay) -> (Int, Int) {
  :tower     => (50, 140)
  :west_nave => (140, 272)
  :east_nave => (272, 404)
  :transept  => (404, 514)
  :choir     => (514, 646)
  :apse      => (646, 740)
}

pub view Cathedral() {
  <rect class="lawn" x="-2000" y={ground} width="5000" height="40"/>
  <Tree x={16}/>
  <Tree x={772}/>
  <Apse/>
  for bay in [Bay.west_nave, :east_nave, :choir] { <Vessel bay={bay}/> }
  <Transept/>
  <Tower/>
}

view Tree(x: Int) {
  <g transform="translate({x} {ground})">
    <path class="trunk" d="M0 0V-42M0 -14L-11 -32M0 -20L11 -37M-6 -24L-5 -38M6 -29L14 -28"/>
    <path class="leaves" d="M-11 -18a10 10 0 0 1 -3 -19a14 14 0 0 1 28 0a10 10 0 0 1 -3 19z"/>
  </g>
}

// A pointed opening, placed by the middle of its sill.
view Arch(x: Int, sill: Int, half: Int, height: Int, ...path) {
  rise = half * 7 / 4
  <path
    d="M{x - half} {sill}v{rise - height}a{half * 2} {half * 2} 0 0 1 {half} {-rise}a{half * 2} {half * 2} 0 0 1 {half} {rise}V{sill}z"
    ...
  />
}

view Lancet(x: Int, sill: Int, half: Int, height: Int) {
  <Arch class="glass" x={x} sill={sill} half={half} height={height}/>
  <path class="tracery" d="M{x} {sill}v{half * 2 - height}"/>
  <circle class="tracery" cx={x} cy={sill - height + half * 3 / 2} r={half / 2}/>
}

view Portal(x: Int) {
  <path class="pier" d="M{x - 23} {ground}v-26l23 -26l23 26v26z"/>
  <Arch class="stone" x={x} sill={ground} half={17} height={41}/>
  <Arch class="door" x={x} sill={ground} half={11} height={32}/>
}

// A buttress, which ends in a pinnacle.
view Pier(x: Int, top: Int) {
  <path class="pier" d="M{x - 5} {ground}v-30l2 -4V{top}l3 -17l3 17V{ground - 34}l2 4v30z"/>
}

// The nave and the choir are alike: an aisle below and a clerestory above, three windows long.
view Vessel(bay: Bay) {
  (left, right) = wall(bay)

  <rect class="roof" x={left} y="100" width={right - left} height="28"/>
  <rect class="stone" x={left} y="128" width={right - left} height={ground - 128}/>
  <rect class="roof" x={left} y="175" width={right - left} height="11"/>
  <path class="balustrade" d="M{left} 126H{right}"/>
  for x in left..right by 44 {
    <Lancet x={x + 22} sill={171} half={10} height={38}/>
    <Lancet x={x + 22} sill={221} half={8} height={29}/>
    <Pier x={x} top={130}/>
  }
}

view Tower() {
  <path class="roof" d="M68 76L95 4l27 72z"/>
  <path class="trunk" d="M95 5V-5M92 -2h6"/>
  <rect class="stone" x="53" y="76" width="84" height={ground - 76}/>
  <path class="course" d="M53 128h84M53 178h84"/>
  <path class="balustrade" d="M53 74h84"/>
  for x in [80, 110] {
    <Arch class="door" x={x} sill={122} half={8} height={39}/>
  }
  <Lancet x={95} sill={173} half={13} height={41}/>
  <Portal x={95}/>
  for x in [55, 135] { <Pier x={x} top={70}/> }
}

view Transept() {
  <path class="roof" d="M450 100l3 -26l6 -52l6 52l3 26z"/>
  <path class="stone" d="M408 {ground}V128L459 84l51 44V{ground}z"/>
  <path class="course" d="M408 128h102M408 184h102"/>
  <Lancet x={459} sill={123} half={6} height={24}/>
  <circle class="glass" cx="459" cy="155" r="23"/>
  for angle in 0..360 by 30 {
    <ellipse class="petal" cx="459" cy="141" rx="3" ry="8" transform="rotate({angle} 459 155)"/>
  }
  <circle class="petal" cx="459" cy="155" r="4"/>
  <Portal x={459}/>
  for x in [409, 509] { <Pier x={x} top={112}/> }
}

view Apse() {
  <path class="roof" d="M646 100l52 42h-52z"/>
  <rect class="stone" x="646" y="142" width="52" height={ground - 142}/>
  <path class="pier" d="M698 148l36 22v12q-12 -22 -36 -26z"/>
  <path class="roof" d="M646 178h52l36 12h-88z"/>
  <rect class="stone" x="646" y="190" width="88" height={ground - 190}/>
  for x in [663, 685] { <Lancet x={x} sill={175} half={6} height={28}/> }
  for x in [664, 690, 716] { <Lancet x={x} sill={221} half={6} height={25}/> }
  <Pier x={646} top={130}/>
  <Pier x={735} top={166}/>
}
