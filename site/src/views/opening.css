.rules { display: grid; gap: 8px; max-width: 42rem; }
