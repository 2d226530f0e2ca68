// A turn's tag, with its tree's name and color and the way that she went round.
import icons { Icon }
import ../rules/turns { Turn }

// The two smaller sizes fill one line of a caption, whose height they take from --line.
pub type TagSize = full | compact | initial

pub view TurnTag(turn: Turn, size: TagSize = :full) {
  <span
    class="turn tree-{turn.tree.name}"
    class.compact={size != :full}
    class.initial={size == :initial}
    role="img"
    aria-label="{turn.tree.title} {turn.way.name}"
  >
    <span class="tree-name">{turn.tree.title}</span>
    <Icon name={if turn.way == :clockwise { icons.rotate_cw } else { icons.rotate_ccw }}/>
  </span>
}
