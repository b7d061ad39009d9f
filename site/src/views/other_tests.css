a { display: inline-block; padding: 6px 0; overflow-wrap: anywhere; }
