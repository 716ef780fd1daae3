figure { padding-top: 0.75rem; }
svg { touch-action: none; }
line { stroke: #1f6470; stroke-width: 4; stroke-dasharray: 0 8; stroke-linecap: round; }
line.unmet { stroke: #b3301a; }

.meeting { flex: 1 0 100%; max-height: 6rem; margin: 0; overflow-y: auto; }
.meeting.unmet { color: #ffb4a6; }

.handle { cursor: grab; outline: none; }
.handle :global(circle) { stroke: #1f6470; stroke-width: 1.25; }
.handle:is(:hover, :focus-visible) :global(circle) { fill: #a9d0d1; stroke-width: 2.5; }
