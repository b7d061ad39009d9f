.name-tag { display: flex; flex-wrap: wrap; gap: 2px 16px; margin: 0; overflow-wrap: anywhere; }
