.practice { margin: 0; }
