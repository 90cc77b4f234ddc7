import random
import ./worlds { any_holds, random_alternatives, random_links, random_world, sources_of }

test "each answer about origins is what listing them gives" (seed: Int) {
  var rng = random.new(seed)
  for _ in 0..5 {
    before = random_world(edit rng)
    after = random_world(edit rng)
    links = random_links(edit rng, before.value_counts, after.value_counts)
    lineage = Lineage.new(Frozen.of(before.space), Frozen.of(after.space), links)
    alternatives = random_alternatives(edit rng, before.value_counts, 8)
    within = random_alternatives(edit rng, after.value_counts, 4)
    known = random_alternatives(edit rng, after.value_counts, 2)

    orphans = lineage.orphans()
    all = lineage.where_all_hold(alternatives, orphans, known)
    some_do = lineage.where_any_holds(alternatives, orphans, within, known)
    for case in after.possible {
      sources = sources_of(links, case)
      origins = before.possible.filter(origin => every a, each in sources { each.has(origin[a]) })
      matching = origins.count(origin => any_holds(alternatives, origin))
      expect any_holds(orphans, case) == origins.is_empty()
      expect any_holds(all, case) == (any_holds(known, case) or 0 < matching == origins.size)
      expect any_holds(some_do, case)
        == (any_holds(known, case) or matching > 0 and any_holds(within, case))
    }
  }
}
