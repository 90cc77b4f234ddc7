// What became of one attribute of an old schema in a new one.
import bitset { BitSet }

// `to` is the attribute's number in the new schema, and `sources` has the old values that each of
// its new values comes from. A retired attribute counts as having one new value, which every case
// has.
pub data Link { to: Size?, sources: List<BitSet> }
