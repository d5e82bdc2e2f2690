// The drawings that stand above the gauges.

const blades = 40

// The drawing is wider than most strips, which show its middle.
pub view Hay(strip: Int, is_stressed: Bool) {
  <svg
    class="hay"
    class.stressed={is_stressed}
    viewBox="0 0 120 26"
    preserveAspectRatio="xMidYMax slice"
    aria-hidden="true"
  >
    <path d={List.filled_by(blades, number => blade(strip, number, is_stressed)).join(" ")}/>
  </svg>
}

// The remainders scatter the blades' heights and leans, so that no two strips look alike.
fn blade(strip: Int, number: Int, is_stressed: Bool) -> Text {
  height = 14 + (number * 7 + strip * 5) % 11
  lean = (number * 5 + strip * 3) % 9 - 4
  curve = if is_stressed {
    "1 {-height} {8 + lean / 2} {-height / 3}"
  } else {
    "0 {-height / 2} {lean} {-height}"
  }

  "M{number * 3} 26 q{curve}"
}

// A wheel line, seen from its end.
pub view WheelLine() {
  <svg class="wheel-line" viewBox="-50 -56 100 56" aria-hidden="true">
    <path
      class="spray"
      d="M0 -44 Q-28 -66 -46 -18 M0 -44 Q28 -66 46 -18 M0 -44 Q-20 -54 -32 -18 M0 -44 Q20 -54 32 -18"
    />
    <circle cy="-18" r="17"/>
    for turn in 0..4 {
      <path class="spoke" d="M-17 -18 H17" transform="rotate({turn * 45} 0 -18)"/>
    }
    <path d="M0 -18 V-44 m-3 0 h6"/>
    <circle class="pipe" cy="-18" r="3.5"/>
  </svg>
}
