# shardmove

A library that tells a Go controller how to even out data across storage machines. SPEC.md says what
it's for, and NOTES.md lists the rules that it has to keep.
