// Moves alternatives from an old schema to a new one.
//
// A case's origins are its strict ones, in which each value comes from one of its sources. Only if
// it has none of those are they its loose ones, in which a loosened attribute has any value.
import bitset { BitSet }
import ./alternative { Alternative }
import ./lineage { Lineage }
import ./link { Link }
import ./logic
import ./simplify

pub type Migration {
  strict: Lineage,
  loose: Lineage,
  loosened: BitSet,

  // The cases that have no origin, even a loose one.
  lost: List<Alternative>,
}

pub data Bounds { narrow: List<Alternative>, wide: List<Alternative> }

pub fn Migration.new(take strict: Lineage, loosened: BitSet) -> Migration {
  links = List.filled_by(strict.links.size, attribute => {
    link = strict.links[attribute]
    if not loosened.has(attribute) { return link }
    Link.new(link.to, List.filled(link.sources.size, strict.before.cases.values[attribute]))
  })

  loose = Lineage { ..strict, links }
  lost = loose.orphans()
  Migration { strict, loose, loosened, lost }
}

// Narrow holds where a case has origins and the alternatives hold in them all. Wide holds where
// they hold in any, or there are none.
pub fn Migration.bounds(self, alternatives: [Alternative]) -> Bounds {
  // If loosening doesn't bear on them, the loose origins give the same answers as the strict ones.
  // The cases with no strict origin then needn't be listed, which is as well, since that can be
  // slow.
  if not @loose.tied_to(alternatives).has_any(@loosened) {
    return bounds_in(@loose, @lost, alternatives)
  }

  orphans = @strict.orphans()
  if logic.only_in(@strict.after, orphans, @lost) is none {
    return bounds_in(@strict, orphans, alternatives)
  }

  // The strict origins are among the loose ones, so what holds in all of those needs no more work.
  certain = @loose.where_all_hold(alternatives, @lost, [])
  narrow =
    simplify.simplified(@strict.after, @strict.where_all_hold(alternatives, orphans, certain))
  known = @loose.where_any_holds(alternatives, @lost, orphans, narrow + @lost)
  wide = @strict.where_any_holds(alternatives, orphans, [Alternative.anything()], known)
  Bounds { narrow, wide }
}

// Returns the bounds by just one kind of origin.
fn bounds_in(lineage: Lineage, orphans: [Alternative], alternatives: [Alternative]) -> Bounds {
  narrow = simplify.simplified(lineage.after, lineage.where_all_hold(alternatives, orphans, []))
  wide = lineage.where_any_holds(alternatives, orphans, [Alternative.anything()], narrow + orphans)
  Bounds { narrow, wide }
}
