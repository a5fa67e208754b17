// The rich guests, who get all the service.
import ./faces { Face }
import ./layout { bishop, duchess, duke }

pub view Guests() {
  <g class="inked">
    <Duke/>
    <Duchess/>
    <Bishop/>
  </g>
}

view Duke() {
  <g transform="translate({duke.x} {duke.y}) scale(-1 1)">
    <path d="M-12-86Q-42-56-26-26H28Q42-56 12-86z" fill="#2f4fa8"/>
    <path d="M-16-80L24-44" stroke="#ffd23f" stroke-width="6"/>
    <g transform="translate(0 -102)">
      <path d="M-20 22q-14-4-7-14q-8-8 0-14q-2-22 27-22t27 22q8 6 0 14q7 10-7 14z" fill="#eeeaf2"/>
      <circle r="19" fill="#f3b9a2"/>
      <Face mood={:smug}/>
    </g>
    <Feast/>
  </g>
}

view Feast() {
  <g transform="translate(-32 0)">
    <path d="M-62-48h124l4 40h-132z" fill="#f4ead2"/>
    <path d="M-24-52h48v4h-48z" fill="#e2b84f"/>
    <path d="M-18-52q0-20 18-20t18 20zM10-64l14-12l4 4l-12 14" fill="#b9682a"/>
    <path d="M40-66h12q0 9-6 10v8q0-8 0-8q-6-1-6-10" fill="#e2b84f"/>
  </g>
}

view Duchess() {
  <g transform="translate({duchess.x} {duchess.y})">
    <path d="M-11-86Q-24-66-24-48H24Q24-66 11-86z" fill="#e8a2c0"/>
    <path
      d="M-10-80q10 14 20 0"
      fill="none"
      stroke="#fff"
      stroke-width="4"
      stroke-dasharray="0.1 5"
    />
    <g transform="translate(0 -102)">
      <path d="M-20 4q-12-26 2-36q2-18 18-18t18 18q14 10 2 36z" fill="#3a2622"/>
      <circle r="18" fill="#c48a62"/>
      <path d="M-11-20l3-9l4 5l4-8l4 8l4-5l3 9z" fill="#dff3ff" stroke-width="1.2"/>
      <Face mood={:smug}/>
    </g>
  </g>
}

view Bishop() {
  <g transform="translate({bishop.x} {bishop.y}) scale(-1 1)">
    <ellipse cy="-44" rx="24" ry="22" fill="#f3b9a2"/>
    <g transform="translate(0 -76)">
      <circle r="19" fill="#f3b9a2"/>
      <path d="M-16-13q-6-22 16-42q22 20 16 42q-16-5-32 0z" fill="#fbf7ee"/>
      <path d="M0-42v20M-7-34h14" stroke="#d9a441" stroke-width="3"/>
      <Face mood={:fawning}/>
    </g>
    <path d="M-42-38q-2-14 12-11q6-10 16-2q10-8 18 1q10-9 18 0q18-6 20 12z" fill="#e9f6ff"/>
    <path d="M-46-40h92q0 30-20 34l4 6h-10l-3-5h-34l-3 5h-10l4-6q-20-4-20-34z" fill="#c9783c"/>
  </g>
}
