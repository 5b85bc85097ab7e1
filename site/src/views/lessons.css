.lessons { display: grid; grid-template-columns: minmax(0, 1fr); gap: .25rem; margin-block: -.35rem; }

.choices { display: flex; align-items: center; gap: .4rem; padding-block: .25rem; overflow-x: auto; scrollbar-width: thin; }
.choices span { margin-right: .2rem; font-weight: 600; }

button { flex: none; border: 1px solid var(--axis); border-radius: 1rem; background: transparent; }
button:hover { background: var(--sheet); }
button[aria-current=true] { border-color: var(--curve); background: var(--curve); color: var(--sheet); }

.story { margin: 0; }
