// A member of staff, drawn from the feet up.
import ../rules/cast { Who }
import ./faces { Head }
import ./poses { Pose, Stance }
import ./props { Held }

// `girth` is half their width, and `size` scales all of them.
data Build { coat: Literal, girth: Int, size: F64, has_skirt: Bool, has_apron: Bool }

table build_of(who: Who) -> Build {
  :innkeeper => Build { coat: "#9a4a24", girth: 29, size: 1.04, has_skirt: false, has_apron: true }
  :landlady  => Build { coat: "#7b3f8f", girth: 22, size: 1.04, has_skirt: true, has_apron: false }
  :cook      => Build { coat: "#d9604c", girth: 33, size: 1.02, has_skirt: true, has_apron: true }
  :barmaid   => Build { coat: "#4f8a3a", girth: 22, size: 0.98, has_skirt: true, has_apron: true }
  :potboy    => Build { coat: "#8a7a55", girth: 17, size: 0.82, has_skirt: false, has_apron: false }
  :minstrel  => Build { coat: "#2e8b74", girth: 18, size: 1.03, has_skirt: false, has_apron: false }
  :maid      => Build { coat: "#41639e", girth: 21, size: 0.92, has_skirt: true, has_apron: true }
}

table hand_of(stance: Stance) -> (Int, Int) {
  :standing or :walking => (28, -52)
  :jeering              => (42, -74)
  :bowing or :kneeling  => (36, -62)
  :peering              => (22, -40)
  :recoiling            => (38, -104)
}

pub view Figure(who: Who, pose: Pose) {
  build = build_of(who)
  across = if pose.faces_left { -build.size } else { build.size }

  <g class="inked {pose.stance.name}" transform="scale({across} {build.size})">
    if pose.stance != :kneeling {
      <path class="leg" d="M-12-30v30h15q0-7-7-7v-23z" fill="#3a2a26"/>
      <path class="leg other" d="M4-30v30h15q0-7-7-7v-23z" fill="#3a2a26"/>
    }
    <g class="trunk">
      if pose.stance == :recoiling { <Arm who={who} x={-38} y={-100}/> }
      <Body build={build}/>
      <g transform="translate(2 -98)"><Head who={who} mood={pose.mood}/></g>
      <Hand who={who} pose={pose}/>
    </g>
  </g>
}

view Body(build: Build) {
  girth = build.girth

  if build.has_skirt {
    <path
      d="M-12-80Q{-girth}-62 {-girth - 3}-10Q0-3 {girth + 3}-10Q{girth}-62 12-80z"
      fill={build.coat}
    />
  } else {
    <path
      d="M-12-80Q{-girth - 8}-56 {-girth}-26Q0-18 {girth}-26Q{girth + 8}-56 12-80z"
      fill={build.coat}
    />
  }
  if build.has_apron {
    <path d="M-6-54H{girth - 6}L{girth - 2}-20Q6-15-9-20z" fill="#f4ead2" stroke-width="1.5"/>
  } else {
    <path d="M{3 - girth}-46Q0-41 {girth - 3}-46" fill="none" stroke="#e2b84f" stroke-width="4"/>
  }
}

// A shock sends whatever they were holding into the air.
view Hand(who: Who, pose: Pose) {
  (x, y) = hand_of(pose.stance)

  if pose.stance == :recoiling and pose.prop is not :chamber_pot | :rug {
    <g transform="translate({x + 2} {y - 26}) rotate(40)"><Held prop={pose.prop}/></g>
  } else {
    <g transform="translate({x} {y})"><Held prop={pose.prop}/></g>
  }
  <Arm who={who} x={x} y={y}/>
}

view Arm(who: Who, x: Int, y: Int) {
  shoulder = if x < 0 { -8 } else { 4 }

  <g fill="none">
    <path d="M{shoulder}-68Q{x * 2 / 3}-52 {x} {y}" stroke-width="11"/>
    <path d="M{shoulder}-68Q{x * 2 / 3}-52 {x} {y}" stroke-width="7.5" stroke={build_of(who).coat}/>
    <circle cx={x} cy={y} r="5.5" fill={faces.skin_of(who)} stroke-width="1.5"/>
  </g>
}

// This shows beside the head of somebody who has just learned a clue.
pub view Inkling() {
  <g class="inkling">
    <circle cx="32" cy="-124" r="13"/>
    <text x="32" y="-117">"?"</text>
  </g>
}
