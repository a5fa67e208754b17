// The King, in his cloak and out of it.
import ../rules/clues { Clue }
import ../rules/evening { Evening }
import ./layout { king }

const skin = "#f2c4a0"
const sackcloth = "#6f6455"
const gold = "#ffd23f"
const ermine = "#fdfbf4"

pub view Stranger(evening: Evening) {
  clue = evening.clue_on_show()
  is_insulted = evening.staff.any(servant => servant.can_be_caught())

  <g id="stranger" class="inked" transform="translate({king.x} {king.y})">
    <path
      d="M-20-112Q-44-70-40-8l10-7l9 9l10-8l11 9l10-9l10 8l10-9l10 7Q44-70 20-112z"
      fill={sackcloth}
    />
    <path d="M-28-96q-4-34 22-44q6-8 14-6q-4 4-2 8q26 12 22 42q-28 22-56 0z" fill={sackcloth}/>
    <ellipse cy="-104" rx="20" ry="21" fill="#2f2620"/>
    <circle cy="-100" r="16" fill={skin}/>
    <Beard y={-100}/>
    <g fill="none">
      <path
        d={if is_insulted { "M-12-111l9 4M12-111l-9 4" } else { "M-12-108h8M12-108h-8" }}
        stroke="#fff"
        stroke-width="3"
      />
      <path d="M-7-103v1M7-103v1" stroke-width="3"/>
    </g>
    <path d="M-33-76l13-2l2 13l-13 2z" fill="#93805a" stroke-dasharray="2 3" stroke-width="1.2"/>
    if evening.has_happened(:chamber_pot) {
      <path
        d="M-20-126q12-16 30-10q8 6 4 16q-5-7-9-2q-4-7-10-2q-8-5-15-2"
        fill="#a5a04a"
        stroke="none"
      />
    }
    if evening.has_happened(:lap) {
      <ellipse id="soup-stain" cx="6" cy="-28" rx="15" ry="9" fill="#9aa84a" stroke="none"/>
    }
    <Table has_soup={evening.has_happened(:thumb)}/>
    if clue is some(shown) { <Giveaway clue={shown}/> }
  </g>
}

view Beard(y: Int) {
  <path
    d="M-16 {y + 2}q8 4 16 1q8 3 16-1q2 24-16 34q-18-10-16-34M-5 {y + 12}q5-3 10 0"
    fill={ermine}
    stroke-width="1.5"
  />
}

view Table(has_soup: Bool) {
  <g>
    <path d="M-46-54h92v9h-8l3 45h-8l-4-45h-58l-4 45h-8l3-45h-8z" fill="#8a5a30"/>
    <path d="M-16-66h32q-2 12-16 12t-16-12z" fill="#f4ead2"/>
    <ellipse cy="-66" rx="16" ry="3" fill={if has_soup { "#9aa84a" } else { "#cdbf9f" }}/>
    <circle cx="-27" cy="-59" r="5.5" fill={skin}/>
    <circle cx="27" cy="-59" r="5.5" fill={skin}/>
  </g>
}

view Giveaway(clue: Clue) {
  match clue {
    :ring => <Sparkle x={28} y={-61}/>
    :coin => {
      <circle cx="38" cy="-64" r="8" fill={gold}/>
      <Sparkle x={46} y={-74}/>
    }
    :ermine => {
      <path d="M-30-14q30 8 60 0v12h-60z" fill={ermine}/>
      <path d="M-18-8v3M0-6v2M18-8v3"/>
      <Sparkle x={26} y={-14}/>
    }
    :clink => {
      <path d="M-14-112l-2-11l8 5l8-9l8 9l8-5l-2 11z" fill={gold} stroke-width="1.2"/>
      <Sparkle x={16} y={-124}/>
    }
    :wave => {
      <path d="M30-66l16-30" stroke={sackcloth} stroke-width="10"/>
      <circle cx="47" cy="-100" r="6.5" fill={skin}/>
      <Sparkle x={58} y={-112}/>
    }
    :portrait => <Sparkle x={278} y={-180}/>
    :soup | :anthem => <ellipse cy="-87" rx="4.5" ry="5.5" fill="#5c1219"/>
  }
}

view Sparkle(x: Int, y: Int) {
  <g transform="translate({x} {y})">
    <path
      class="sparkle"
      d="M0-14q1 13 14 14q-13 1-14 14q-1-13-14-14q13-1 14-14"
      fill="#fff"
      stroke="#2f8fc4"
      stroke-width="1.2"
    />
  </g>
}

// It's still in the air.
pub view Cloak() {
  <g class="inked" transform="translate({king.x} {king.y})">
    <path
      class="flung"
      d="M40-196q30-34 74-22l-6 10l14 6l-10 8l10 10l-14 3l4 13q-40-4-72-28z"
      fill={sackcloth}
    />
  </g>
}

// He's up on the table.
pub view Majesty() {
  <g id="majesty" class="inked" transform="translate({king.x} {king.y})">
    <path d="M-46-54h92v9h-8l3 45h-8l-4-45h-58l-4 45h-8l3-45h-8z" fill="#8a5a30"/>
    <g class="rising">
      <path d="M-18-142Q-60-110-58-62q58 12 116 0Q60-110 18-142z" fill="#b3202c"/>
      <path d="M-58-68q58 12 116 0v10q-58 10-116 0z" fill={ermine}/>
      <path d="M-14-136h28l6 82h-40z" fill="#4a2f8f"/>
      <path d="M-18-98h36" stroke={gold} stroke-width="5"/>
      <path d="M-20-130l-36-26M20-130l36-26" stroke-width="16"/>
      <path d="M-20-130l-36-26M20-130l36-26" stroke="#b3202c" stroke-width="12"/>
      <path d="M-62-146l4-42" stroke="#9ea3ad" stroke-width="4"/>
      <ellipse cx="-57" cy="-195" rx="7" ry="10" fill="#d5d9e0"/>
      <circle cx="-60" cy="-160" r="6.5" fill={skin}/>
      <circle cx="60" cy="-160" r="6.5" fill={skin}/>
      <path d="M-32-132q32-26 64 0q-32 26-64 0z" fill={ermine}/>
      <path d="M-23-133v3M23-133v3M-42-62v3M42-62v3M-26-60v3M26-60v3"/>
      <circle cy="-158" r="19" fill={skin}/>
      <Beard y={-156}/>
      <path d="M-14-168l10 4M14-168l-10 4" stroke="#fff" stroke-width="3.4"/>
      <path d="M-7-160v1M7-160v1" stroke-width="3.2"/>
      <path d="M-20-171l-6-32l14 14l12-20l12 20l14-14l-6 32q-20-5-40 0z" fill={gold}/>
      <circle cy="-183" r="4" fill="#d1203a" stroke-width="1"/>
      <Sparkle x={27} y={-205}/>
    </g>
  </g>
}

// The rays stop at the walls, as the sight of the crown does.
pub view Glory() {
  <g clip-path="url(#in-view)">
    <clipPath id="in-view">
      <rect x={layout.west_wall} y={layout.ceiling} width="640" height="434"/>
    </clipPath>
    <g transform="translate({king.x} {king.y - 180})">
      <g class="rays" fill="#fffbe0" opacity="0.6">
        for ray in 0..15 {
          <path d="M0 0L520-52V52z" transform="rotate({ray * 24 + 6})"/>
        }
      </g>
    </g>
  </g>
}
