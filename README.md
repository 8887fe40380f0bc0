# tallygap
A Stet package that estimates how far apart two keyed tallies are, from short sketches of them.
