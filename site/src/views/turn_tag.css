.turn { display: flex; align-items: center; gap: 3px; padding: 0 6px; border-radius: 3px; background: var(--tree); color: white; }
.compact { justify-content: center; gap: 1px; height: calc(var(--line) - 1px); margin-top: 1px; padding: 0; }
.initial .tree-name { font-size: 0; line-height: 0; }
.initial .tree-name::first-letter { font-size: calc(var(--line) * 0.7); line-height: 1; }
