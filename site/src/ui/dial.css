.dial {
  width: 100%;
  border-radius: var(--radius);
  background: linear-gradient(#fbd9df, #eef3df, #d5e5f8);
  cursor: grab;
  touch-action: none;
  user-select: none;
}

.nearest, .level { stroke: var(--ink); stroke-width: 5 }
.nearest { fill-opacity: 0.3; stroke-opacity: 0.55 }
.level { fill-opacity: 0.9 }
.needle { fill: white; stroke: var(--ink); stroke-width: 16 }
.her { fill: #d8383a; stroke: white; stroke-width: 12 }
text { font-size: var(--label-size, 84px); fill: var(--ink) }
