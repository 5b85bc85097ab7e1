.fields { display: grid; grid-template-columns: repeat(2, minmax(0, 1fr)); gap: .6rem; }
.name { display: grid; grid-template-columns: minmax(0, 1fr) auto; grid-column: 1 / -1; gap: .25rem; }
select { grid-column: 1 / -1; width: 100%; text-overflow: ellipsis; }
.link-switch { align-self: end; margin-bottom: .45rem; }

.sample-tabs { display: grid; grid-template-columns: minmax(0, 1fr) auto; align-items: center; margin-top: -.4rem; }
.sample-tabs :global([role=tablist]) { flex-wrap: wrap; gap: 0; margin: 0; }
.sample-tabs :global([role=tab]) { flex: 0 0 calc(100% / 6); justify-content: center; min-width: 0; padding-inline: 0; }
