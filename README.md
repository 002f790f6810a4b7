# regions
An algebra over sorted lists of marked stretches, which yields only the tightest matches.
