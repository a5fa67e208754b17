// Things to hold. Each is drawn round the hand that holds it.

pub type Prop = tankard | fan | ladle | tray | mop | lute | duster | chamber_pot | rug | gift

pub view Held(prop: Prop) {
  match prop {
    :tankard => <path d="M2-14h16v22H2zM2-9q-9 5 0 11M1-14q3-9 9-4q7-5 9 4" fill="#c9ccd2"/>
    :fan => <path d="M0 0l-8-26q20-10 34 12zM0 0l4-27M0 0l16-22" fill="#f2a7d0"/>
    :ladle => <path d="M-2 8l12-36l3 1l-12 36zM4-30q12-16 20 2q-8 8-20-2" fill="#b9bcc4"/>
    :tray => {
      <path d="M-14-6h42v4h-42z" fill="#b9bcc4"/>
      <path d="M-7-18h28q-2 12-14 12t-14-12z" fill="#f4ead2"/>
      <ellipse cx="7" cy="-18" rx="14" ry="3" fill="#9aa84a"/>
    }
    :mop => {
      <path d="M-6 34l14-62l3 1l-14 62z" fill="#b5854a"/>
      <path d="M10-26q-20 4-16-10l7 2l-3-12l8 6l5-12l4 12l9-5l-3 11l7 3q-4 10-18 5" fill="#cfcab8"/>
    }
    :lute => {
      <path d="M-8 0l30-22l5 6l-31 22z" fill="#6b4426"/>
      <ellipse cx="-12" cy="7" rx="17" ry="13" transform="rotate(-35 -12 7)" fill="#d98f3a"/>
      <circle cx="-10" cy="5" r="3.5" fill="#2a1712"/>
    }
    :duster => <path
      d="M-2 6l9-22q-12-14-2-20q4 2 5 7q4-12 12-7q0 6-2 9q12-2 10 7q-8 7-20 5l-9 22z"
      fill="#c98bb9"
    />
    :chamber_pot => {
      <path
        class="pouring"
        d="M26-2q14 30 16 210"
        fill="none"
        stroke="#c9c25a"
        stroke-width="5"
        stroke-dasharray="12 12"
      />
      <path d="M24-22v26q-26 6-26-13t26-13z" fill="#e9f0f7"/>
    }
    :rug => {
      <path d="M-2-2h34q6 30-2 66h-34q8-36 2-66z" fill="#a8402f"/>
      <path d="M0 16h34M0 44h32" stroke="#f0c662" stroke-width="4"/>
      <path
        class="pouring"
        d="M8 72l14 110M26 72l20 120"
        stroke="#8f7f6a"
        stroke-width="5"
        stroke-dasharray="1 23"
      />
    }
    :gift => {
      <path d="M-10-6h36v5h-36z" fill="#e2b84f"/>
      <path d="M-5-6v-16h26v16z" fill="#fbe3ea"/>
      <path d="M-5-15q4 5 9 0q4 5 8 0q5 5 9 0v-7h-26z" fill="#ee8aa6"/>
      <circle cx="8" cy="-26" r="4" fill="#d1203a"/>
    }
  }
}
