.notes { padding-inline: 1rem; }
