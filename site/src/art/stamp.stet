// The wax seals. Each has its own outline and emblem, so that they differ without their colors.
import ../rules/seals { Seal }

pub view Stamp(seal: Seal) {
  <svg class="stamp" viewBox="-50 -50 100 100" role="img" aria-label="A {seal.name} wax seal">
    match seal {
      :red => <BowlOnBlob/>
      :gold => <CrownOnRosette/>
    }
  </svg>
}

view BowlOnBlob() {
  <g class="inked">
    <path
      d="M0-41q17-5 27 9q15 6 13 24q7 15-5 28q-3 17-22 18q-13 9-27 0q-19-1-22-19q-11-13-3-28q0-18 16-24q8-12 23-8z"
      fill="#b3202c"
    />
    <circle r="29" fill="#8c1220"/>
    <path d="M-19 0h38q-2 17-19 17t-19-17z" fill="#f8d9d0"/>
    <path
      d="M-9-6q-4-5 0-10M0-6q-4-6 0-13M9-6q-4-5 0-10"
      fill="none"
      stroke="#f8d9d0"
      stroke-width="3"
    />
  </g>
}

view CrownOnRosette() {
  <g class="inked">
    <path d="M-22 10l-14 34l14-4l8 9l14-34l14 34l8-9l14 4l-14-34z" fill="#c08a24"/>
    <g transform="translate(0 -7)">
      for turn in 0..3 {
        <rect
          x="-29"
          y="-29"
          width="58"
          height="58"
          fill="#ffd23f"
          transform="rotate({turn * 30})"
        />
      }
      <circle r="29" fill="#ffe596"/>
      <path d="M-15 13l-5-24l12 10l8-16l8 16l12-10l-5 24z" fill="#5e3d0c"/>
    </g>
  </g>
}
