import random
import ./worlds {
  any_holds, random_alternatives, random_links, random_world, restricting, sources_of, world_of,
}

test "a case is always covered if each combination of its sources is" (seed: Int) {
  var rng = random.new(seed)
  for _ in 0..5 {
    before = world_of(random_world(edit rng).value_counts, [])
    after = random_world(edit rng)
    links = random_links(edit rng, before.value_counts, after.value_counts)
    alternatives = random_alternatives(edit rng, before.value_counts, 12)
    covered = always_covered(before.space.cases, after.space, links, alternatives)

    gaps = before.possible.filter(case => not any_holds(alternatives, case))
    for case in after.possible {
      sources = sources_of(links, case)
      if sources.any(each => each.is_empty()) { continue }
      has_gap = gaps.any(gap => every a in 0..gap.size { sources[a].has(gap[a]) })
      expect any_holds(covered, case) != has_gap
    }
  }
}

// Attribute 0 is retired. Each of its values needs a flag to be set, but only in that value's own
// country, and attribute 1 is the country.
test "a short answer is found, though there are 2^40 ways to combine the alternatives" {
  counts = [Size(40), 40] + List.filled(40, Size(2))
  all = BitSet.new().complement(40)
  links = [Link.new(none, [all])] + List.filled_by(41, to => {
    Link.new(to, List.filled_by(counts[to + 1], value => BitSet.of([value])))
  })

  abroad = List.filled_by(40, n => restricting([(0, [n]), (1, all.list().filter(k => k != n))]))
  flagged = List.filled_by(40, n => restricting([(0, [n]), (n + 2, [1])]))
  space = Space { cases: Region.whole(counts[1..]), rules: [] }
  expect always_covered(Region.whole(counts), space, links, abroad + flagged).size == 40
}
