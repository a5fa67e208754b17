// The shell of the inn, cut away like a doll's house.
import ./layout { ceiling, east_wall, ground, upper_floor, west_wall }

const timber = "#4a2c1a"

pub view Sky() {
  <g>
    for i in 0..70 {
      <circle
        cx={i * 397 % 2000 - 300}
        cy={i * i * 37 % 420 - 380}
        r={if i % 4 == 0 { 1.8 } else { 1.1 }}
        fill="#fff3cf"
        opacity="0.7"
      />
    }
    <path d="M1290-62a24 24 0 1 0 22 36a20 20 0 0 1-22-36" fill="#fff3cf"/>
  </g>
}

// The hall and the gallery are one bright room, to show where the King can be seen from.
pub view BackWalls() {
  <g>
    <radialGradient id="candlelight" cx="0.5" cy="0.62" r="0.75">
      <stop offset="0" stop-color="#ffe9b4"/>
      <stop offset="1" stop-color="#e0a862"/>
    </radialGradient>
    <pattern id="bricks" width="48" height="36" patternUnits="userSpaceOnUse">
      <path d="M0 .5h48M0 18h48M12 0v18M36 18v18" stroke="#0002" stroke-width="1.5"/>
    </pattern>
    <pattern id="stripes" width="30" height="10" patternUnits="userSpaceOnUse">
      <rect width="14" height="10" fill="#ffffff0e"/>
    </pattern>
    <rect x="12" y={ceiling} width="370" height="200" fill="#55566b"/>
    <rect x="12" y={upper_floor} width="370" height="240" fill="#74594f"/>
    <rect x="12" y={upper_floor} width="370" height="240" fill="url(#bricks)"/>
    <rect x={east_wall} y={ceiling} width="368" height="200" fill="#5b4470"/>
    <rect x={east_wall} y={upper_floor} width="368" height="240" fill="#2f5c58"/>
    <rect x={east_wall} y={ceiling} width="368" height="434" fill="url(#stripes)"/>
    <rect x={west_wall} y={ceiling} width="640" height="434" fill="url(#candlelight)"/>
    <path
      d="M540 86v434M860 86v434M380 180l90-94M1020 180l-90-94M380 370l80-80M1020 370l-80-80"
      stroke="#a8733d"
      stroke-width="11"
      opacity="0.45"
    />
    <rect x={west_wall} y="462" width="640" height="58" fill="#b57c43" opacity="0.6"/>
    <Ladder x={60}/>
    <Ladder x={1340}/>
  </g>
}

pub view RoomNames() {
  <g class="room-names">
    <text x="96" y="316">"kitchen"</text>
    <text x="1052" y="316">"parlor"</text>
    <text x="30" y="110">"loft"</text>
    <text x="1256" y="106">"bedchamber"</text>
    <text x="552" y="316" class="lit">"hall"</text>
    <text x="552" y="110" class="lit">"gallery"</text>
  </g>
}

view Ladder(x: Int) {
  <g transform="translate({x} 0)" stroke="#2e1b10" stroke-width="5" stroke-linecap="round">
    <path d="M-22 236v284M22 236v284"/>
    for rung in 0..10 { <path d="M-22 {256 + rung * 27}h44"/> }
  </g>
}

// These divide the hall and the gallery from the other rooms.
pub view Walls() {
  <g id="walls" fill={timber}>
    for x in [west_wall, east_wall] {
      <rect x={x - 5} y={ceiling} width="10" height="436"/>
      <path d="M{x - 26} {ceiling}h52l-21 40h-10zM{x - 26} 294h52l-21 44h-10z"/>
    }
  </g>
}

// This is drawn over the people, so that they stand behind the gallery's rail.
pub view Frame() {
  <g>
    <g stroke="#7a4a26" stroke-linecap="round">
      for post in 1..20 { <path d="M{west_wall + post * 32} 248v32" stroke-width="4"/> }
      <path d="M{west_wall + 5} 246H{east_wall - 5}" stroke-width="6" stroke-linecap="butt"/>
    </g>
    <g fill={timber}>
      <rect x="88" y={upper_floor} width="1224" height="15"/>
      <rect x="2" y={ceiling} width="16" height="436"/>
      <rect x="1382" y={ceiling} width="16" height="436"/>
    </g>
    <rect x="-2000" y={ground} width="5400" height="900" fill="#1c1420"/>
    <rect x="0" y={ground} width={layout.width} height="26" fill={timber}/>
    <Roof/>
  </g>
}

view Roof() {
  <g>
    <pattern id="tiles" width="36" height="20" patternUnits="userSpaceOnUse">
      <path d="M0 4q18 26 36 0" fill="none" stroke="#0004" stroke-width="2"/>
    </pattern>
    <path d="M222 40v-44h-6v-10h56v10h-6v44z" fill="#5d4a48"/>
    for puff in 0..3 {
      <circle class="smoke" cx="244" cy="-22" r="11" style.animation-delay="{puff * -1400}ms"/>
    }
    <path d="M-14 88L60 24H1340L1414 88z" fill="#7d3230"/>
    <path d="M-14 88L60 24H1340L1414 88z" fill="url(#tiles)"/>
    <path d="M-14 86H1414" stroke={timber} stroke-width="10" stroke-linecap="round"/>
    <rect
      x="570"
      y="30"
      width="260"
      height="42"
      rx="8"
      fill="#24382f"
      stroke="#d9a441"
      stroke-width="3"
    />
    <text class="inn-sign" x="700" y="58">"The Warm Welcome"</text>
  </g>
}
