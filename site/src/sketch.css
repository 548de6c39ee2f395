.sketch {
  --sea: #d9edf3;
  --skin: #33475a;
  display: block;
  width: 100%;
  border-radius: var(--radius);
  background: var(--sea);
  stroke-linecap: round;
}

@media (prefers-color-scheme: dark) {
  .sketch { --sea: #4a7489; --skin: #1b2a38 }
}

.mirrored { transform: translateX(400px) scaleX(-1) }
.skin { fill: var(--skin) }
.gap { fill: var(--sea) }
.flipper { fill: var(--skin); stroke: #71879a; stroke-width: 1 }
.white { fill: #fbfdfe; stroke: var(--skin); stroke-width: 1 }
.eye { fill: #b9c9d6 }
.groove { fill: none; stroke: #71879a; stroke-width: 1.2 }
.film { fill: #d9b93f; opacity: 0.75 }
.scar { fill: none; stroke: #e7eef3; stroke-width: 1.8 }
.deep { stroke: #f3b8ae; stroke-width: 3.5 }
.rope { stroke: #e08a4c; stroke-width: 2.4 }
.barnacles { stroke: #f0e2c2; stroke-width: 5.5 }
.bites { stroke: #a9bfce; stroke-width: 6 }
.ring { fill: none; stroke: #c79b4b; stroke-width: 2.2 }
.spots { stroke: #03080d; stroke-width: 9 }
