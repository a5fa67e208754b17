// What stands in each room, behind the people.

pub view Furniture() {
  <g class="inked">
    <Kitchen/>
    <Hall/>
    <Parlor/>
    <Upstairs/>
  </g>
}

view Kitchen() {
  <g>
    <path d="M104 520V420q0-50 56-50t56 50v100z" fill="#2b1c1a"/>
    <Fire x={160}/>
    <path d="M160 372v56" fill="none"/>
    <path d="M126 440h68q10 52-34 52t-34-52z" fill="#3d3d48"/>
    <ellipse cx="160" cy="440" rx="36" ry="7" fill="#9aa84a"/>
    <path d="M240 376h120v7h-120z" fill="#8a5a30"/>
    <path d="M250 376v-26h20v26zM282 376q-8-32 12-32t12 32zM322 376v-18h28v18z" fill="#c9a06a"/>
    <path
      d="M262 296v12m0 0q-14 24 0 26q14-2 0-26M330 296v8m0 0q-12 22 0 24q12-2 0-24"
      fill="#b0563f"
    />
    <path d="M262 470h104v9h-8v41h-8v-41h-72v41h-8v-41h-8z" fill="#8a5a30"/>
    <path d="M322 470q0-18 18-18t18 18z" fill="#d9a85c"/>
  </g>
}

view Fire(x: Int) {
  <g transform="translate({x} 518)" stroke="none">
    <path
      class="flame"
      d="M-30 0q-8-24 8-38q2 14 10 14q-4-22 14-36q-2 22 14 30q6-4 6-12q18 22 6 42z"
      fill="#f08a2c"
    />
    <path
      class="flame"
      d="M-14 0q-4-16 6-22q2 6 6 6q0-10 8-14q0 14 10 18q2 8-2 12z"
      fill="#ffd75e"
    />
  </g>
}

view Hall() {
  <g>
    <Barrel x={416} y={492}/>
    <Barrel x={474} y={492}/>
    <Barrel x={445} y={442}/>
    <path d="M916 520V420h-8v-12h104v112z" fill="#a39486"/>
    <path d="M930 520v-52q0-28 34-28t34 28v52z" fill="#2b1c1a"/>
    <Fire x={964}/>
    <Window x={470} y={130}/>
    <Window x={930} y={130}/>
    <path d="M664 104h72v86l-36 20l-36-20z" fill="#9c2f35"/>
    <path d="M680 150h40q0 22-20 22t-20-22M692 142q-5-8 0-14M706 142q-5-8 0-14" fill="#f0c662"/>
    <Portrait/>
  </g>
}

view Barrel(x: Int, y: Int) {
  <g transform="translate({x} {y})">
    <circle r="28" fill="#96602f"/>
    <circle r="21" fill="#b57c43"/>
    <path d="M-3 4h6v12h-6z" fill="#e2b84f"/>
  </g>
}

view Window(x: Int, y: Int) {
  <g transform="translate({x} {y})">
    <path d="M-26 76V22q0-26 26-26t26 26v54z" fill="#28305c"/>
    <path d="M0-4v80M-26 34h52" stroke="#7a4a26" stroke-width="4"/>
  </g>
}

// Nobody has ever looked at it.
view Portrait() {
  <g transform="translate(958 366)">
    <ellipse rx="29" ry="36" fill="#d9a441"/>
    <ellipse rx="22" ry="29" fill="#3f5a6b"/>
    <g stroke-width="1.2">
      <path d="M-16 20q16-18 32 0q-16 18-32 0" fill="#b3202c"/>
      <circle cy="-3" r="10" fill="#f2c4a0"/>
      <path d="M-10-1q10 6 20 0q0 18-10 20q-10-2-10-20" fill="#f4f1ea"/>
      <path d="M-10-10l-2-13l7 6l5-8l5 8l7-6l-2 13z" fill="#ffd23f"/>
      <path d="M-4-5v1M4-5v1" stroke-width="2"/>
    </g>
  </g>
}

view Parlor() {
  <g>
    <path d="M1194 296v22M1162 318q32 26 64 0" fill="none" stroke="#d9a441" stroke-width="3"/>
    for x in [1162, 1194, 1226] {
      <circle cx={x} cy="306" r="13" fill="#ffe9a0" opacity="0.2" stroke="none"/>
      <path d="M{x - 3} 320v-12h6v12z" fill="#fff3cf" stroke-width="1"/>
    }
    <rect x="1056" y="332" width="62" height="46" fill="#d9a441"/>
    <path d="M1062 338h50v34h-50z" fill="#8fb3c4"/>
    <path d="M1062 372l16-22l12 12l8-8l14 18z" fill="#5d8452"/>
    <path
      d="M1128 520V420q0-24 30-24t30 24v100zM1192 520V420q0-24 30-24t30 24v100z"
      fill="#8e2438"
    />
  </g>
}

view Upstairs() {
  <g>
    <path d="M24 124q170 34 350 0" fill="none" stroke="#c9bda4"/>
    <path d="M108 136l58 5v62l-58-4z" fill="#c5c6d4"/>
    <path d="M186 141h34l4 44h-15l-6-26l-6 26h-15z" fill="#b56d6d"/>
    <path d="M296 136l12-2v24l9 4l-2 9l-19-4z" fill="#9fb08a"/>
    <path d="M116 280l-8-42h72l-8 42z" fill="#a88650"/>
    <path d="M112 238q10-22 30-10q20-14 34 10z" fill="#c5c6d4"/>
    <path d="M318 280v-30q0-12 12-12h30q12 0 12 12v30zM318 256h54" fill="#6b4426"/>
    <Window x={1078} y={130}/>
    <path d="M1236 280V128h6v152zM1306 280V128h6v152z" fill="#6b4426"/>
    <path d="M1230 116h88v20q-11 12-22 0q-11 12-22 0q-11 12-22 0q-11 12-22 0z" fill="#a02e48"/>
    <path d="M1242 226q32-18 64 0v12h-64z" fill="#e8e0d2"/>
    <path d="M1240 236h68v34h-68z" fill="#a02e48"/>
  </g>
}
