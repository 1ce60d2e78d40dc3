// Works out which hardware quirks apply to a device, from layers of rules that each match a range
// of vendor and product identifiers, finds the rules in a layer that contradict each other, and
// shows what a change to the layers would do.

pub module

must be proved
must not panic
must terminate

part devices, layers, precedence, lint, grammar, faults, parsing, reports
part bids, runs, sweep, changes, overridden, comparison
part proofs/parsing, proofs/bids, proofs/runs, proofs/sweep, proofs/changes, proofs/overridden
