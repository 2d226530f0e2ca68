// The skater, a paper doll with a brass pin at each joint. She's drawn from her blade, facing
// right.
import ../rules/rink { Vector }
import ../rules/skater { top_speed }
import ./paper { Cutout, Piece, cut, ink }
import ./shapes { block, disc, oval }

const skin: Literal = "#f7d2b2"
const dark: Literal = "#3a2338"

// A limb hangs from its pin.
const leg: List<Piece> = [
  cut(dark, ["M-4 0H4L2.5 29H-2.5Z"]),
  cut("#fffaf0", ["M-3.5 24H3.5V30L10 33V36H-4Z"]),
  ink("#4d5266", ["M-6 38H10L13 35.5 12 40H-6Z", block(-2, 36, 2, 2), block(6, 36, 2, 2)]),
]

const arm: List<Piece> = [cut(skin, ["M-2.5 0H2.5L1.5 24H-1.5Z", oval(0, 25, 2.4, 3.4)])]

const head: List<Piece> = [
  cut(dark, [disc(-7, -87, 5.5), disc(0, -78, 10.5)]),
  ink(skin, ["M10.5 -81A9 9 0 1 1 -5 -73Q3 -75 6 -83Z", block(-1, -70, 5, 6)]),
  ink(dark, [disc(7.2, -77, 1.2)]),
  ink("#ef8f88", [disc(4.5, -72.8, 2.1)]),
]

const scarf: List<Piece> = [
  cut("#fff6dc", ["M0 2Q-9 6 -17 2T-32 3L-29 -1 -32 -5Q-24 -7 -16 -3T0 -3Z"]),
]

fn dress(color: Literal) -> List<Piece> {
  [
    cut("#fffaf0", List.filled_by(6, i => disc(F64(i) * 7.0 - 17.5, -32, 4.2))),
    cut(color, ["M-5 -66H6Q9 -58 5 -51Q17 -45 21 -33Q0 -28 -21 -33Q-16 -45 -4 -51Z"]),
    ink("#fff6dc", [block(-4.5, -53, 10, 3), block(-5, -68, 12, 4)]),
  ]
}

pub view Doll(velocity: Vector, color: Literal, is_wobbling: Bool = false) {
  // The faster she goes, the further she stretches into an arabesque.
  live stretch = (velocity.length() / top_speed).round_to(2)

  <g class="doll" class.leftward={velocity.x < 0.0} class.wobbling={is_wobbling}>
    <Limb pieces={leg} y={-40} degrees={10.0 + 78.0 * @stretch}/>
    <Limb pieces={leg} y={-40} degrees={0}/>
    <g transform="rotate({30.0 * @stretch} 0 -40)">
      <Limb pieces={arm} y={-62} degrees={-50.0 - 85.0 * @stretch}/>
      <Limb pieces={scarf} y={-66} degrees={-65.0 + 55.0 * @stretch}/>
      <Cutout pieces={head}/>
      <Cutout pieces={dress(color)}/>
      <Limb pieces={arm} y={-62} degrees={48.0 + 10.0 * @stretch}/>
      <circle cy="-61" r="1.8" fill="#d9a62e"/>
    </g>
  </g>
}

view Limb(pieces: [Piece], y: F64, degrees: F64) {
  <g transform="translate(0 {y}) rotate({degrees})"><Cutout pieces={pieces}/></g>
}
