// Heads. Each is drawn round its own center, and looks to the right.
import ../rules/cast { Who }

pub type Mood = smug | sneering | fawning | curious | sorry | aghast

table brows(mood: Mood) -> Literal {
  :smug     => "M-8-9l8 0M7-10l8-1"
  :sneering => "M-9-12l10 5M7-7l9-5"
  :fawning  => "M-8-10q4-4 8-1M7-11q4-3 8 1"
  :curious  => "M-8-7l8 1M7-12q4-5 9-1"
  :sorry    => "M-9-7l9-5M7-12l9 5"
  :aghast   => "M-11-13q3-5 9-5M8-18q6 0 9 5"
}

pub view Face(mood: Mood) {
  <g fill="none">
    <path d={brows(mood)} stroke-width="2.4"/>
    match mood {
      :smug => <path d="M-7-3h6M8-3h6M-3-2v1M12-2v1M-1 11q7 2 12-2"/>
      :sneering => {
        <path d="M-3-3v2M11-3v2" stroke-width="3.4"/>
        <path d="M-2 9l15-1q-1 9-8 8q-5 0-7-7z" fill="#7a1d24"/>
      }
      :fawning => {
        <circle cx="-9" cy="6" r="4" fill="#ef6f6c" opacity="0.55" stroke="none"/>
        <path d="M-7-2q3-5 7 0M8-2q3-5 7 0"/>
        <path d="M-3 8h16q-2 8-8 8t-8-8z" fill="#fff"/>
      }
      :curious => {
        <circle cx="11" cy="-3" r="4.5" fill="#fff" stroke-width="1.2"/>
        <path d="M-7-2h6M12-3v.5M2 12h7" stroke-width="2.6"/>
      }
      :sorry => {
        <path d="M-3-4v3M11-4v3" stroke-width="3.4"/>
        <path d="M-2 12q2-3 4 0t4 0t4 0"/>
        <Sweat/>
      }
      :aghast => {
        <path
          d="M-10-5a6 7 0 1 0 12 0a6 7 0 1 0-12 0M5-5a6 7 0 1 0 12 0a6 7 0 1 0-12 0"
          fill="#fff"
          stroke-width="1.3"
        />
        <path d="M-3-5v.3M12-5v.3" stroke-width="2.8"/>
        <ellipse cx="4" cy="16" rx="6" ry="9" fill="#5c1219"/>
        <Sweat/>
      }
    }
    <path d="M5 1q6 3 0 5" stroke-width="1.5"/>
  </g>
}

view Sweat() {
  <path d="M-27-16q-8 11 0 11t0-11M-33-1q-6 8 0 8t0-8" fill="#bfe8ff" stroke-width="1"/>
}

pub table skin_of(who: Who) -> Literal {
  :innkeeper => "#f0b494"
  :landlady  => "#f5d5bd"
  :cook      => "#b97a52"
  :barmaid   => "#f7cba8"
  :potboy    => "#eec29a"
  :minstrel  => "#8f5c3c"
  :maid      => "#e0aa7e"
}

pub view Head(who: Who, mood: Mood) {
  <g>
    <HairBehind who={who}/>
    <circle r="21" fill={skin_of(who)}/>
    <Hat who={who}/>
    <Face mood={mood}/>
    if who == :innkeeper {
      <path d="M5 5q-9-2-16 5q10 3 16-2q6 5 16 1q-7-6-16-4" fill="#4b2e1c" stroke-width="1"/>
    }
  </g>
}

view HairBehind(who: Who) {
  match who {
    :landlady => <path d="M-22 6q-10-24 6-30q-6-20 14-20t14 20q14 6 8 22z" fill="#8d8794"/>
    :barmaid => <path d="M18-14q-16-20-36-4q-12 12-8 26q-10 12 0 22q16 2 18-12z" fill="#c8501e"/>
    :minstrel => <path d="M-20-10q-12 22-2 30q10 2 14-4z" fill="#241713"/>
    :maid => <path d="M-18 0q-14 10-10 28q10-4 14-18z" fill="#33211a"/>
    :innkeeper | :cook | :potboy => {}
  }
}

view Hat(who: Who) {
  match who {
    :innkeeper => <path d="M-17-12q-12 6-5 20q8-2 8-10zM-6-21q2-7 8-6M0-21q3-5 8-3" fill="#4b2e1c"/>
    :landlady => {
      <path d="M-21-2q-2-22 20-21q14 0 19 10q-20-8-30 2z" fill="#8d8794"/>
      <path d="M6-34q14-16 22-8q-8 12-22 8" fill="#c456a8"/>
    }
    :cook => <path d="M-17-14v-12q-12-14 4-18q10-12 22-2q20 0 9 20v12q-18-6-35 0z" fill="#fbf7ee"/>
    :barmaid => <path d="M-21 2q-4-26 20-25q16 0 20 12q-14-8-24-2q-8 4-16 15z" fill="#c8501e"/>
    :potboy => <path
      d="M-21 0l-7-10l7-2l-4-12l10 3l2-11l8 8l7-9l3 10l11-3l-2 8l7 5q-24-6-34 2z"
      fill="#8a5226"
    />
    :minstrel => {
      <path d="M-8-26q-16-24-32-14q10 16 32 14" fill="#f4f1ea"/>
      <path d="M-24-9q0-22 22-21q22 0 28 14q-26-4-50 7z" fill="#2e8b74"/>
    }
    :maid => <path
      d="M-24-2q-8-28 20-28q22 0 25 15q-4 4-8-1q-5 4-9-1q-5 5-10 1q-2 7-8 5q-2 9-10 9z"
      fill="#fbf7ee"
    />
  }
}

// A head by itself, for use outside the picture.
pub view Cameo(who: Who, mood: Mood) {
  <svg viewBox="-35 -50 68 80" aria-hidden="true">
    <g class="inked"><Head who={who} mood={mood}/></g>
  </svg>
}
