.results { --background: var(--sheet); }
.letter { margin-right: .25rem; vertical-align: middle; }
h2 { margin-inline-end: auto; }
.rounding-note { margin: 0; }
.range { white-space: nowrap; }

/* The dates need the room more than a timber's name does. */
@media (width >= 75rem) {
  .results :global(td:nth-child(3)) { min-width: 14rem; }
}
