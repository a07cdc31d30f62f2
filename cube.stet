// Reads and writes statistical tables as text, and slices and pivots them.
