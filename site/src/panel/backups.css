.differences { max-height: 12rem; padding: 0; overflow-y: auto; list-style: none; }
.differences li { margin: 0; padding: 4px 0; }
