// The cases of a schema, and the rules that make some of them impossible.
import ./alternative { Alternative, covers }
import ./region { Region }

// All the cases that there are, and the ones among them that were declared impossible.
pub data Space { cases: Region, impossible: List<Alternative> }

// This many rules cost little to look through. They're left as they were declared, since merging
// them now and then leads to a longer wording of a result.
const few_rules = 64

// Makes a combination impossible. Every search looks at every rule, so rules that differ in just
// one attribute are merged, and a rule for each city costs no more than one for each country.
pub fn Space.rule_out(edit self, combination: Alternative) {
  claim identical(@cases, old @cases)
  claim every case: List<Size> {
    covers(@impossible, case) == (covers(old @impossible, case) or combination.accepts(case))
  }

  @impossible.push(combination)
  if @impossible.size <= few_rules { return }

  var at = @impossible.size - 1
  while merge_with_another(@impossible, at) is some((other, both)) {
    // The rest keep their places, which is how two schemas are quickly seen to agree.
    @impossible[min(at, other)] = both
    _ = @impossible.swap_remove(max(at, other))
    at = min(at, other)
  }
}

// Returns the place of a rule that can be merged with this one, and what the two become.
fn merge_with_another(rules: [Alternative], at: Size) -> (Size, Alternative)? {
  require at < rules.size
  claim if result is some((other, both)) {
    other < rules.size and other != at and every case: List<Size> {
      both.accepts(case) == (rules[other].accepts(case) or rules[at].accepts(case))
    }
  }

  for other, rule in rules {
    if other != at and rule.merged_with(rules[at]) is some(both) { return (other, both) }
  }

  none
}

pub spec fn Space.is_possible(self, case: [Size]) -> Bool {
  @cases.has(case) and not covers(@impossible, case)
}
