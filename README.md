# probe_catalog

A Stet package that picks a spring probe and a receptacle for each test pad of a bed-of-nails fixture, from a supplier's catalog.
