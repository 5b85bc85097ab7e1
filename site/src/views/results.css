.results { --background: var(--sheet); }
.letter { margin-right: .25rem; vertical-align: middle; }
