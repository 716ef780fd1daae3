.laid-out:nth-child(3n) { --bone: #dfc99f; }
.laid-out:nth-child(3n + 1) { --bone: #f0e2c4; }
g.laid-out.added { --bone: #a9d0d1; }
g.laid-out.shut-out { --bone: #ec8a70; }
.loose :global(.shard > path) { fill-opacity: 0.14; stroke: var(--bone); stroke-dasharray: 5 4; }

button { width: 6rem; }
input { width: 10rem; }

@media (prefers-reduced-motion: no-preference) {
  .laid-out { transition: translate 0.7s cubic-bezier(0.5, 0, 0.2, 1), opacity 0.7s; }
  .laid-out :global(path) { transition: fill 0.4s; }
}
