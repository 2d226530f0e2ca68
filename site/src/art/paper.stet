// Everything on the stage is cut out of colored paper.

// An outline is the `d` of an SVG path. A raised piece casts a shadow on those before it.
pub data Piece { color: Literal, outline: Text, is_raised: Bool }

// Shapes that are cut from one sheet and pasted on.
pub fn cut(color: Literal, shapes: [Text]) -> Piece {
  Piece { color, outline: shapes.join(""), is_raised: true }
}

// Shapes that are printed flat.
pub fn ink(color: Literal, shapes: [Text]) -> Piece {
  Piece { color, outline: shapes.join(""), is_raised: false }
}

// The shadows are plain copies, since a blur would be too slow to redraw as the scenes wipe.
pub view Cutout(pieces: [Piece]) {
  for i, piece in pieces key i {
    if piece.is_raised {
      <path class="paper-shadow" d={piece.outline}/>
      <path class="paper-edge" d={piece.outline}/>
    }
    <path fill={piece.color} d={piece.outline}/>
  }
}
