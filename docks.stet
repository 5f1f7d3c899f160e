// Plans which of a bike share's docks and morning bikes to move, so that fewer riders are turned
// away.
