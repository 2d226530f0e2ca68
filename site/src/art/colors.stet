// The papers that each scene is cut from.
import ../rules/scenes { Scene }

// `shade` and `leaf` are the trees' crowns, and `accent` is both their fruit and her dress.
pub data Colors { sky: Literal, ice: Literal, shade: Literal, leaf: Literal, accent: Literal }

fn Colors.new(
  sky: Literal,
  ice: Literal,
  shade: Literal,
  leaf: Literal,
  accent: Literal,
) -> Colors {
  Colors { sky, ice, shade, leaf, accent }
}

pub table of(scene: Scene) -> Colors {
  :spring  => Colors("#bfe6e4", "#d3ebc4", "#ec9bb6", "#fbcfdb", "#d6456f")
  :summer  => Colors("#4aa9e0", "#f7dd85", "#2c7a45", "#55a84f", "#e8452f")
  :autumn  => Colors("#f2a765", "#dfa577", "#b8402a", "#e57c2b", "#6e2c4f")
  :winter  => Colors("#54689f", "#d5e5f6", "#b3c7e6", "#fbfdff", "#c92f45")
  :harbor  => Colors("#f6b6a2", "#b5dbe0", "#2f7f72", "#63ad86", "#d9433b")
  :reef    => Colors("#3cc0c9", "#93e0cf", "#e8647c", "#ff9d8a", "#7a3fb0")
  :deep    => Colors("#14386b", "#2d5588", "#1b6f80", "#35a9a2", "#ffd95e")
  :clouds  => Colors("#9db7f2", "#f4e8f8", "#d9c5f0", "#ffffff", "#ef7b45")
  :moon    => Colors("#1a1740", "#aeabc8", "#6f6ab0", "#bab6ea", "#ffc93c")
  :desert  => Colors("#f9cf78", "#f1c98f", "#6f8a3c", "#a7b552", "#14808c")
  :volcano => Colors("#47192e", "#6a4650", "#8f2430", "#e0512b", "#ffcf4a")
  :fair    => Colors("#36226b", "#9673b8", "#1f6566", "#379482", "#ffd24d")
}
