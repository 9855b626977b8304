// Gives a heap of linked objects one canonical name, so that a state search can recognize positions
// that differ only in addresses, garbage, ignored fields or the order of interchangeable roots.

pub module

part heap
