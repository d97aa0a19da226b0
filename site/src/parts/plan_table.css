/* The table pulls a badge towards the edge of its cell, which here is over the word before it. */
.kept { margin-inline-start: 0.25rem }
