/* She's flat, so she turns round by flipping over. */
.doll { transition: scale 0.18s; }
.leftward { scale: -1 1; }
.wobbling { animation: wobble 0.22s 3; }

@keyframes wobble {
  25% { rotate: -13deg; }
  75% { rotate: 13deg; }
}
