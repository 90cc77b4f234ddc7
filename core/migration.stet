// Moves alternatives from an old schema to a new one.
//
// A case's origins are its strict ones, in which each value comes from one of its sources. Only if
// it has none of those are they its loose ones, in which a loosened attribute has any value.
import bitset { BitSet }
import ./alternative { Alternative, covers }
import ./comparison { only_in }
import ./lineage { Lineage, splicing_gives_an_origin }
import ./link { Link, is_linked, spliced }
import ./simplify

pub type Migration {
  pub readonly strict: Lineage,
  pub readonly loose: Lineage,
  pub readonly loosened: BitSet,

  // The cases that have no origin, even a loose one.
  lost: List<Alternative>,
}
  claim is_loosening(@strict, @loose, @loosened)
  claim @loose.are_orphans(@lost)

pub data Bounds { narrow: List<Alternative>, wide: List<Alternative> }

pub fn Migration.new(take strict: Lineage, loosened: BitSet) -> Migration {
  claim identical(result.strict, old strict) and identical(result.loosened, loosened)

  links = List.filled_by(strict.links.size, attribute => {
    link = strict.links[attribute]
    if not loosened.has(attribute) { return link }
    Link.new(link.to, List.filled(link.sources.size, strict.before.cases.values[attribute]))
  })

  loose = Lineage.new(strict.before, strict.after, links)
  lost = loose.orphans()
  Migration { strict, loose, loosened, lost }
}

// Narrow holds where a case has origins and the alternatives hold in them all. Wide holds where
// they hold in any, or there are none.
pub fn Migration.bounds(self, alternatives: [Alternative]) -> Bounds {
  claim every case: List<Size> {
    if @strict.after.is_possible(case) {
      result.are_right(if @strict.has_origin(case) { @strict } else { @loose }, alternatives, case)
    }
  }

  prove every case: List<Size> {
    every origin: List<Size> {
      if @strict.is_origin(case, origin) { @loose.is_origin(case, origin) }
    }
  }

  // If loosening doesn't bear on them, the loose origins give the same answers as the strict ones.
  // The cases with no strict origin then needn't be listed, which is as well, since that can be
  // slow.
  tied = @loose.tied_to(alternatives)
  if not tied.has_any(@loosened) {
    prove every case: List<Size> {
      if @strict.has_origin(case) {
        @strict.all_origins_in(alternatives, case) == @loose.all_origins_in(alternatives, case)
          and @strict.any_origin_in(alternatives, case) == @loose.any_origin_in(alternatives, case)
      }
    } by {
      loosening_changes_nothing(self, alternatives, tied, case)
    }

    return bounds_in(@loose, @lost, alternatives)
  }

  orphans = @strict.orphans()
  if only_in(@strict.after, orphans, @lost) is none {
    return bounds_in(@strict, orphans, alternatives)
  }

  // The strict origins are among the loose ones, so what holds in all of those needs no more work.
  certain = @loose.where_all_hold(alternatives, @lost, [])
  narrow =
    simplify.simplified(@strict.after, @strict.where_all_hold(alternatives, orphans, certain))
  known = @loose.where_any_holds(alternatives, @lost, orphans, narrow + @lost)
  wide = @strict.where_any_holds(alternatives, orphans, [Alternative.anything()], known)
  Bounds { narrow, wide }
}

// Returns the bounds by just one kind of origin.
fn bounds_in(lineage: Lineage, orphans: [Alternative], alternatives: [Alternative]) -> Bounds {
  proved require lineage.are_orphans(orphans)
  claim every case: List<Size> {
    if lineage.after.is_possible(case) { result.are_right(lineage, alternatives, case) }
  }

  narrow = simplify.simplified(lineage.after, lineage.where_all_hold(alternatives, orphans, []))
  wide = lineage.where_any_holds(alternatives, orphans, [Alternative.anything()], narrow + orphans)
  Bounds { narrow, wide }
}

// The bounds give the answers that the case's origins in this lineage call for.
pub spec fn Bounds.are_right(
  self,
  lineage: Lineage,
  alternatives: [Alternative],
  case: [Size],
) -> Bool {
  covers(@narrow, case) == (lineage.has_origin(case) and lineage.all_origins_in(alternatives, case))
    and covers(@wide, case)
      == (not lineage.has_origin(case) or lineage.any_origin_in(alternatives, case))
}

// The two differ only in that a loosened attribute comes from any of its old values.
pub spec fn is_loosening(strict: Lineage, loose: Lineage, loosened: BitSet) -> Bool {
  identical(loose.before, strict.before)
    and identical(loose.after, strict.after)
    and every a, link in strict.links {
      a < loose.links.size and a < strict.before.cases.values.size and every case: List<Size> {
        every s: Size {
          loose.links[a].comes_from(case, s)
            == if loosened.has(a) {
              link.fits(case) and strict.before.cases.values[a].has(s)
            } else {
              link.comes_from(case, s)
            }
        }
      }
    }
}

proof fn loosening_changes_nothing(
  migration: Migration,
  alternatives: [Alternative],
  tied: BitSet,
  case: [Size],
) {
  require migration.loose.are_tied(alternatives, tied), migration.strict.has_origin(case)
  require every a: Size { not (tied.has(a) and migration.loosened.has(a)) }
  claim migration.strict.all_origins_in(alternatives, case)
    == migration.loose.all_origins_in(alternatives, case)
  claim migration.strict.any_origin_in(alternatives, case)
    == migration.loose.any_origin_in(alternatives, case)

  strict = migration.strict
  loose = migration.loose
  prove every origin: List<Size> {
    if strict.is_origin(case, origin) { loose.is_origin(case, origin) }
  }

  prove every origin: List<Size> {
    every other: List<Size> {
      if strict.is_origin(case, origin) and loose.is_origin(case, other) {
        if covers(alternatives, other) {
          strict.any_origin_in(alternatives, case)
        } else {
          not strict.all_origins_in(alternatives, case)
        }
      }
    }
  } by {
    splicing_gives_an_origin(loose, alternatives, tied, case, other, origin)
    prove is_linked(strict.links, case, spliced(tied, other, origin))
  }
}
