# Statistical Cube Exchange
A library, called from Rust, that slices and pivots statistical tables.
