// Estimates how far apart two keyed tallies are, from short sketches of them. Their gap is the sum,
// over all keys, of the absolute difference between their quantities.

pub module

// Sketches come from other machines, so no index or sum may depend on their being honest.
must only panic explicitly

part sketch
part distance
part groups
part keys
part copies
part central
part messages
part proved
part proofs/centrality
part proofs/listing
part proofs/shrinking
part proofs/symmetry
part proofs/tallies
