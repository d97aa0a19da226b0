h2 { margin: 0 }

/* The look cuts a list's small print to one line, which would hide the amount on a phone. */
.pause { white-space: normal }
