# Where to Dive Next

A command that keeps exact odds for a wreck's location across seabed squares, updates them after empty dives and allocates the remaining dives.
