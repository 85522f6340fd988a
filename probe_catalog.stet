// Picks a spring probe and a receptacle for each test pad of a bed-of-nails fixture, from a
// supplier's catalog.

pub module

part pads, parts, choosing, planning

must only panic explicitly
