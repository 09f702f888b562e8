// Imports every public module, so that the claims about the whole library are checked against each.
import ./residency as _residency
import ./simulated as _simulated
