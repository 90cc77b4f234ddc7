// Moves alternatives from an old schema to a new one.
//
// A case's origins are its strict ones, in which each value comes from one of its sources. Only if
// it has none of those are they its loose ones, in which a loosened attribute has any value. A case
// with no strict origin is a strict orphan, and one with no loose origin either is a loose orphan.
import bitset { BitSet }
import ./alternative { Alternative, covers }
import ./comparison { only_in }
import ./lineage { Lineage, splicing_gives_an_origin }
import ./link { Link, is_linked, spliced }
import ./simplify

pub type Migration {
  pub readonly strict: Lineage,
  pub readonly loose: Lineage,
  pub readonly loosened: BitSet,

  // The cases that have no origin, even a loose one. The strict orphans are only listed for a
  // condition that needs them, since that can be slow.
  loose_orphans: List<Alternative>,
}
  claim is_loosening(@strict, @loose, @loosened)
  claim @loose.are_orphans(@loose_orphans)

pub data Bounds { narrow: List<Alternative>, wide: List<Alternative> }

pub fn Migration.new(take strict: Lineage, loosened: BitSet) -> Migration {
  claim identical(result.strict, old strict) and identical(result.loosened, loosened)

  links = List.filled_by(strict.links.size, attribute => {
    link = strict.links[attribute]
    if not loosened.has(attribute) { return link }
    Link.new(link.to, List.filled(link.sources.size, strict.before.cases.values[attribute]))
  })

  loose = Lineage.new(strict.before, strict.after, links)
  loose_orphans = loose.orphans()
  Migration { strict, loose, loosened, loose_orphans }
}

// Narrow holds where a case has origins and the alternatives hold in them all. Wide holds where
// they hold in any, or there are none.
//
// Working through both kinds of origin is always right, but it can be very slow. So this first
// looks for either of the two situations in which one kind will do.
pub fn Migration.bounds(self, alternatives: [Alternative]) -> Bounds {
  claim @are_bounds_of(alternatives, result)

  if @loose_origins_will_do(alternatives) { return bounds_in(@loose, @loose_orphans, alternatives) }

  // If loosening gives no orphan an origin, the loose origins decide nothing. Going through them
  // anyway would combine the alternatives for every value of each loosened attribute.
  strict_orphans = @strict.orphans()
  is_loosening_unused = only_in(@strict.after, strict_orphans, @loose_orphans) is none
  if is_loosening_unused { return bounds_in(@strict, strict_orphans, alternatives) }

  @bounds_in_both(strict_orphans, alternatives)
}

// Whether no loosened attribute bears on the alternatives. A case's loose origins then give the
// same answers as its strict ones, so it doesn't matter which cases are strict orphans.
fn Migration.loose_origins_will_do(self, alternatives: [Alternative]) -> Bool {
  claim every case: List<Size> {
    if result and @strict.has_origin(case) {
      @loose.has_origin(case)
        and @strict.all_origins_in(alternatives, case) == @loose.all_origins_in(alternatives, case)
        and @strict.any_origin_in(alternatives, case) == @loose.any_origin_in(alternatives, case)
    }
  }

  tied = @loose.tied_to(alternatives)
  if tied.has_any(@loosened) { return false }

  prove every case: List<Size> {
    if @strict.has_origin(case) {
      @strict.all_origins_in(alternatives, case) == @loose.all_origins_in(alternatives, case)
        and @strict.any_origin_in(alternatives, case) == @loose.any_origin_in(alternatives, case)
    }
  } by {
    loosening_changes_nothing(self, alternatives, tied, case)
  }

  true
}

// Returns the bounds by the loose origins for the strict orphans, and by the strict ones elsewhere.
fn Migration.bounds_in_both(
  self,
  strict_orphans: [Alternative],
  alternatives: [Alternative],
) -> Bounds {
  proved require @strict.are_orphans(strict_orphans)
  claim @are_bounds_of(alternatives, result)

  // The strict origins are among the loose ones, so what holds in all of those needs no more work.
  proof strict_origins_are_loose(self)
  loose_narrow = @loose.where_all_hold(alternatives, @loose_orphans, [])
  narrow = simplify.simplified(
    @strict.after,
    @strict.where_all_hold(alternatives, strict_orphans, loose_narrow),
  )

  // Wide has all of narrow and the loose orphans. It gains some strict orphans by their loose
  // origins, and then other cases by their strict ones.
  with_loose_matches =
    @loose.where_any_holds(alternatives, @loose_orphans, strict_orphans, narrow + @loose_orphans)
  everywhere = [Alternative.anything()]
  wide = @strict.where_any_holds(alternatives, strict_orphans, everywhere, with_loose_matches)
  Bounds { narrow, wide }
}

// Returns the bounds by just one kind of origin.
fn bounds_in(lineage: Lineage, orphans: [Alternative], alternatives: [Alternative]) -> Bounds {
  proved require lineage.are_orphans(orphans)
  claim every case: List<Size> {
    if lineage.after.is_possible(case) { result.are_right(lineage, alternatives, case) }
  }

  narrow = simplify.simplified(lineage.after, lineage.where_all_hold(alternatives, orphans, []))
  wide = lineage.where_any_holds(alternatives, orphans, [Alternative.anything()], narrow + orphans)
  Bounds { narrow, wide }
}

// Each possible case has the answers that its strict origins call for, or else its loose ones.
pub spec fn Migration.are_bounds_of(self, alternatives: [Alternative], bounds: Bounds) -> Bool {
  every case: List<Size> {
    if @strict.after.is_possible(case) {
      bounds.are_right(if @strict.has_origin(case) { @strict } else { @loose }, alternatives, case)
    }
  }
}

// The bounds give the answers that the case's origins in this lineage call for.
pub spec fn Bounds.are_right(
  self,
  lineage: Lineage,
  alternatives: [Alternative],
  case: [Size],
) -> Bool {
  covers(@narrow, case) == (lineage.has_origin(case) and lineage.all_origins_in(alternatives, case))
    and covers(@wide, case)
      == (not lineage.has_origin(case) or lineage.any_origin_in(alternatives, case))
}

// The two differ only in that a loosened attribute comes from any of its old values.
pub spec fn is_loosening(strict: Lineage, loose: Lineage, loosened: BitSet) -> Bool {
  identical(loose.before, strict.before)
    and identical(loose.after, strict.after)
    and every a, link in strict.links {
      a < loose.links.size and a < strict.before.cases.values.size and every case: List<Size> {
        every s: Size {
          loose.links[a].comes_from(case, s)
            == if loosened.has(a) {
              link.fits(case) and strict.before.cases.values[a].has(s)
            } else {
              link.comes_from(case, s)
            }
        }
      }
    }
}

proof fn strict_origins_are_loose(migration: Migration) {
  claim every case: List<Size> {
    every origin: List<Size> {
      if migration.strict.is_origin(case, origin) { migration.loose.is_origin(case, origin) }
    }
  }
}

proof fn loosening_changes_nothing(
  migration: Migration,
  alternatives: [Alternative],
  tied: BitSet,
  case: [Size],
) {
  require migration.loose.are_tied(alternatives, tied), migration.strict.has_origin(case)
  require every a: Size { not (tied.has(a) and migration.loosened.has(a)) }
  claim migration.strict.all_origins_in(alternatives, case)
    == migration.loose.all_origins_in(alternatives, case)
  claim migration.strict.any_origin_in(alternatives, case)
    == migration.loose.any_origin_in(alternatives, case)

  strict = migration.strict
  loose = migration.loose
  strict_origins_are_loose(migration)
  prove every origin: List<Size> {
    every other: List<Size> {
      if strict.is_origin(case, origin) and loose.is_origin(case, other) {
        if covers(alternatives, other) {
          strict.any_origin_in(alternatives, case)
        } else {
          not strict.all_origins_in(alternatives, case)
        }
      }
    }
  } by {
    splicing_gives_an_origin(loose, alternatives, tied, case, other, origin)
    prove is_linked(strict.links, case, spliced(tied, other, origin))
  }
}
