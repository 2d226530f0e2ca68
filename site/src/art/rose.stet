// A paper rose.
import ./paper { Cutout, Piece, cut, ink }
import ./shapes { disc, flower, leaf, stick }

const pieces: List<Piece> = [
  cut("#4f9a55", [stick(0, 0, 2, 22, 3), leaf(1, 18, 17, 1.1), leaf(1, 19, 17, -1.2)]),
  cut("#ee4f6b", [flower(0, -7, 14), disc(0, -7, 9)]),
  cut("#ff93a3", [flower(0, -7, 8)]),
  ink("#b81e42", [disc(0, -7, 3)]),
]

pub view PaperRose() {
  <svg class="rose" viewBox="-18 -23 36 46" aria-hidden="true"><Cutout pieces={pieces}/></svg>
}
