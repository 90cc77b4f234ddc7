// Random small worlds for the tests, and a plain model that answers by trying every case.
import bitset { BitSet }
import random { Rng }
import ./alternative { Alternative }
import ./link { Link }
import ./region { Region }
import ./space { Space }

pub data World { value_counts: List<Size>, space: Space, possible: List<List<Size>> }

pub fn world_of(value_counts: [Size], rules: [Alternative]) -> World {
  var cases: List<List<Size>> = [[]]
  for count in value_counts {
    cases = cases.flat_map(start => List.filled_by(count, value => start + [value]))
  }

  World {
    value_counts,
    space: Space { cases: Region.whole(value_counts), rules },
    possible: cases.filter(case => not any_holds(rules, case)),
  }
}

pub fn random_world(edit rng: Rng) -> World {
  value_counts = List.filled_by(rng.below(6), _ => Size(1 + rng.below(4)))
  world_of(value_counts, random_alternatives(edit rng, value_counts, 2))
}

// Now and then a restriction allows no value, or all of them.
pub fn random_alternative(edit rng: Rng, value_counts: [Size]) -> Alternative {
  var alternative = Alternative.anything()
  for attribute, count in value_counts {
    if rng.below(4) == 0 { continue }
    var values = BitSet.new()
    if rng.below(20) > 0 { values.add(rng.below(count)) }
    for value in 0..count {
      if rng.below(4) == 0 { values.add(value) }
    }

    alternative.narrow(attribute, values)
  }

  alternative
}

pub fn random_alternatives(edit rng: Rng, value_counts: [Size], most: Size) -> List<Alternative> {
  List.filled_by(rng.below(most + 1), _ => random_alternative(edit rng, value_counts))
}

// Each old attribute is retired, or goes to the new attribute that's as far from the other end.
pub fn random_links(edit rng: Rng, old_counts: [Size], new_counts: [Size]) -> List<Link> {
  List.filled_by(old_counts.size, from => {
    all = BitSet.new().complement(old_counts[from])
    if from >= new_counts.size or rng.below(4) == 0 { return Link.new(none, [all]) }
    to = new_counts.size - 1 - from
    Link.new(to, List.filled_by(new_counts[to], _ => {
      if rng.below(10) == 0 { return BitSet.new() }
      BitSet.of([rng.below(old_counts[from])] + all.list().filter(_ => rng.below(3) == 0))
    }))
  })
}

pub fn sources_of(links: [Link], case: [Size]) -> List<BitSet> {
  links.map(link => link.sources[link.to.map(to => case[to]) else 0])
}

// Builds an alternative from pairs of an attribute and its values.
pub fn restricting(pairs: [(Size, List<Size>)]) -> Alternative {
  var alternative = Alternative.anything()
  for (attribute, values) in pairs { alternative.narrow(attribute, BitSet.of(values)) }
  alternative
}

pub fn any_holds(alternatives: [Alternative], case: [Size]) -> Bool {
  alternatives.any(alternative => {
    alternative.restrictions.all(each => each.values.list().has(case[each.attribute]))
  })
}
