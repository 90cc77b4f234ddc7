// Carries conditions from one schema to another that has other attributes, values or rules.
part of conditions

pub type Changes = linking.Changes
pub type Rename = linking.Rename
pub type Sources = linking.Sources

// How an old schema became a new one. A new case's origins are the possible old cases that it could
// have been.
pub type Move { from: Schema, to: Schema, migration: Migration }
  claim identical(@migration.strict.before, @from.space)
    and identical(@migration.strict.after, @to.space)

// Narrow matches a case that has origins, if the old condition matched them all. Wide matches a
// case if the old condition matched any of its origins, or if it has none.
pub data Moved { narrow: Condition, wide: Condition }

// Attributes and values are matched by name, unless the changes say otherwise. Fails if those name
// something that isn't there, rename to or from one name twice, list one value's sources twice, or
// list sources in an attribute that was added.
pub fn Move.new(from: Schema, to: Schema, changes: Changes = Changes {}) -> Move fails Problem {
  claim succeeds
    == (origins.has_valid_renames(changes, from.attributes(), to.attributes())
      and origins.has_valid_sources(changes, from.attributes(), to.attributes())
      and every name in changes.loosened { origins.has_name(from.attributes(), name) })

  claim if succeeds {
    identical(result.from, from) and identical(result.to, to) and every case: List<Size> {
      every origin: List<Size> {
        if to.is_possible(case) {
          result.is_origin(case, origin) == is_origin_by_names(from, to, changes, case, origin)
        }
      }
    }
  }

  links = linking.links_of(changes, from.names, to.names)
  loosened = linking.loosened_numbers(changes, from.names)
  lineage = Lineage.new(from.space, to.space, links)
  migration = Migration.new(lineage, loosened)
  prove every case: List<Size> {
    every origin: List<Size> {
      if to.is_possible(case) {
        migration.strict.is_origin(case, origin) == could_be(from, to, changes, [], case, origin)
          and migration.loose.is_origin(case, origin)
            == could_be(from, to, changes, changes.loosened, case, origin)
      }
    }
  } by {
    links_follow_names(from, to, changes, migration, case, origin)
  }

  Move { from, to, migration }
}

// Fails unless the condition's schema is the same as the old one.
pub fn Move.apply(self, condition: Condition) -> Moved fails Problem {
  claim succeeds == @from.is_same(condition.schema)
  claim if succeeds {
    identical(result.narrow.schema, @to)
      and identical(result.wide.schema, @to)
      and every case: List<Size> {
        if @to.is_possible(case) {
          result.narrow.accepts(case)
              == (@has_origin(case) and not @has_origin_where(condition, false, case))
            and result.wide.accepts(case)
              == (not @has_origin(case) or @has_origin_where(condition, true, case))
        }
      }
  }

  @from.check_same(condition.schema)
  bounds = @migration.bounds(condition.simplest)
  Moved { narrow: @to.simplified(bounds.narrow), wide: @to.simplified(bounds.wide) }
}

pub spec fn Move.is_origin(self, case: [Size], origin: [Size]) -> Bool {
  if @migration.strict.has_origin(case) {
    @migration.strict.is_origin(case, origin)
  } else {
    @migration.loose.is_origin(case, origin)
  }
}

pub spec fn Move.has_origin(self, case: [Size]) -> Bool {
  any origin: List<Size> { @is_origin(case, origin) }
}

// The condition gave this answer for one of the case's origins.
pub spec fn Move.has_origin_where(self, condition: Condition, answer: Bool, case: [Size]) -> Bool {
  any origin: List<Size> {
    @is_origin(case, origin) and condition.accepts(origin) == answer
  }
}

// The loosened attributes are only free for a case that would otherwise have no origin.
spec fn is_origin_by_names(
  from: Schema,
  to: Schema,
  changes: Changes,
  case: [Size],
  origin: [Size],
) -> Bool {
  if any other: List<Size> { could_be(from, to, changes, [], case, other) } {
    could_be(from, to, changes, [], case, origin)
  } else {
    could_be(from, to, changes, changes.loosened, case, origin)
  }
}

spec fn could_be(
  from: Schema,
  to: Schema,
  changes: Changes,
  free: [Text],
  case: [Size],
  origin: [Size],
) -> Bool {
  from.is_possible(origin)
    and origins.could_have_been(
      changes, free, from.names.attributes, to.names.attributes, case, origin,
    )
}

// Where only the rules change, a case that's possible in both schemas is its own only origin.
internal proof fn unchanged_is_its_own_origin(from: Schema, to: Schema, changes: Changes) {
  require from.attributes() == to.attributes()
  require changes.renamed.size == 0 and changes.sources.size == 0
  claim every case: List<Size> {
    every origin: List<Size> {
      if from.is_possible(case) and to.is_possible(case) {
        is_origin_by_names(from, to, changes, case, origin) == (origin == case)
      }
    }
  }

  prove every case: List<Size> {
    every origin: List<Size> {
      if from.is_possible(case) and to.is_possible(case) {
        could_be(from, to, changes, [], case, origin) == (origin == case)
      }
    }
  }
}

proof fn links_follow_names(
  from: Schema,
  to: Schema,
  changes: Changes,
  migration: Migration,
  case: [Size],
  origin: [Size],
) {
  require identical(migration.strict.before, from.space), to.is_possible(case)
  require migration.strict.links.size == from.names.attributes.size
  require every a, was in from.names.attributes {
    linking.is_link_of(changes, was, to.names.attributes, migration.strict.links[a])
      and migration.loosened.has(a) == changes.loosened.has(was.name)
  }

  claim migration.strict.is_origin(case, origin) == could_be(from, to, changes, [], case, origin)
  claim migration.loose.is_origin(case, origin)
    == could_be(from, to, changes, changes.loosened, case, origin)

  if from.is_possible(origin) {
    prove every a, was in from.names.attributes {
      origin[a] < was.values.size
        and migration.strict.links[a].fits(case)
        and migration.strict.links[a].comes_from(case, origin[a])
          == origins.is_from(changes, was, was.values[origin[a]], to.names.attributes, case)
    }
  }
}
