
1932713132 11435 19 2 4740
