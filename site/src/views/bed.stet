// The scenery: a very wide bed, seen from above.

const patch_colours: List<Literal> = ["#31486f", "#3a5882", "#2b3f63", "#456a8c", "#35507a"]
const patch_size = 100

pub view Bed() {
  <svg
    class="scenery"
    viewBox="-1500 0 3000 400"
    preserveAspectRatio="xMidYMid slice"
    aria-hidden="true"
  >
    <rect x="-1500" width="3000" height="400" fill="#d9cdb8"/>
    for column in -15..15 {
      for row in 0..2 { <Patch column={column} row={row}/> }
    }
    for i in -4..=4 {
      <Pillow x={i * 370} tilt={(i * 5).floor_mod(3) - 1} is_striped={i % 2 != 0}/>
    }
    for i in -5..5 {
      <g transform="translate({i * 300} 0)">
        <path d="M0,176 q75,-7 150,0 t151,0 v34 q-75,-6 -151,0 t-150,0z" fill="#eadfc9"/>
        <path class="seam" d="M0,176 q75,-7 150,0 t150,0 M0,210 q75,6 150,0 t150,0"/>
        <path class="stitches" d="M0,198 q75,3 150,0 t150,0" stroke="#c9735f"/>
      </g>
    }
  </svg>
}

view Patch(column: Int, row: Int) {
  <g transform="translate({column * patch_size} {200 + row * patch_size})">
    <rect
      width={patch_size + 1}
      height={patch_size + 1}
      fill={patch_colours[(column * 2 + row * 3).floor_mod(patch_colours.size)]}
    />
    <rect class="stitches" x="7" y="7" width="86" height="86" rx="5" stroke="#ffffff2e"/>
    match (column + row * 3).floor_mod(6) {
      0 => <path class="motif" d="M50,33 l5,12 13,1 -10,9 3,13 -11,-7 -11,7 3,-13 -10,-9 13,-1z"/>
      2 => <path class="motif" d="M56,32 a19,19 0 1 0 13,28 a16,16 0 0 1 -13,-28z"/>
      4 => <path
        class="motif"
        d="M38,42 l3,-8 3,8 8,3 -8,3 -3,8 -3,-8 -8,-3z M60,60 l2,-5 2,5 5,2 -5,2 -2,5 -2,-5 -5,-2z"
      />
      else => {}
    }
  </g>
}

view Pillow(x: Int, tilt: Int, is_striped: Bool) {
  <g transform="translate({x} 92) rotate({tilt})">
    <path
      class="pillow"
      d="M-172,-66 C-90,-82 90,-82 172,-68 C164,-50 184,0 173,66 C90,82 -90,82 -173,67 C-166,50 -184,0 -172,-66z"
      fill={if is_striped { "#f3d9c4" } else { "#fbf4e4" }}
    />
    if is_striped {
      for stripe in -3..=3 {
        <path class="stripe" d="M{stripe * 42},-66 q{stripe * 3},66 0,132"/>
      }
    }
    <path class="crease" d="M-158,-56 l24,15 M157,-58 l-22,16 M-158,57 l22,-13 M159,56 l-25,-13"/>
  </g>
}
