// Estimates how far apart two keyed tallies are, from short sketches of them. Their gap is the sum,
// over all keys, of the absolute difference between their quantities.

pub module

part sketch, distance, groups, central, proved
