// Estimates how far apart two keyed tallies are, from short sketches of them. Their gap is the sum,
// over all keys, of the absolute difference between their quantities.

pub module

// Sketches come from other machines, so no index or sum may depend on their being honest.
must only panic explicitly

part sketch
part distance
part groups
part keys
part copies
part central
part messages
part seed_json
part releases

// The laws that span several calls are in laws/, by subject, and nothing that runs uses them.
// They're stated in the words of laws/tallies, and many of them replay the histories of
// laws/histories.
part laws/tallies
part laws/histories
part laws/distances
part laws/lists
part laws/copies
part laws/central
part laws/sending

// The lemmas that the claims and the laws use.
part proofs/centrality
part proofs/listing
part proofs/shrinking
part proofs/symmetry
part proofs/tallies
