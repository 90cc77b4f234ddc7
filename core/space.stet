// The cases of a schema, and the rules that make some of them impossible.
import ./alternative { Alternative, covers }
import ./region { Region }

// A rule is an alternative, and the cases that it holds in are impossible. The rest are possible.
pub data Space { cases: Region, rules: List<Alternative> }

// This many rules cost little to look through. They're left as they were declared, since merging
// them now and then leads to a longer wording of a result.
const few_rules = 64

// Adds a rule. Every search looks at every rule, so those that differ in just one attribute are
// merged, and a rule for each city costs no more than one for each country.
pub fn Space.rule_out(edit self, rule: Alternative) {
  claim identical(@cases, old @cases)
  claim every case: List<Size> {
    covers(@rules, case) == (covers(old @rules, case) or rule.accepts(case))
  }

  @rules.push(rule)
  if @rules.size <= few_rules { return }

  var at = @rules.size - 1
  while merge_with_another(@rules, at) is some((other, both)) {
    // The rest keep their places, which is how two schemas are quickly seen to agree.
    @rules[min(at, other)] = both
    _ = @rules.swap_remove(max(at, other))
    at = min(at, other)
  }
}

// Returns the place of a rule that can be merged with this one, and what the two become.
fn merge_with_another(rules: [Alternative], at: Size) -> (Size, Alternative)? {
  require at < rules.size
  claim if result is some((other, both)) {
    other < rules.size and other != at and every case: List<Size> {
      both.accepts(case) == (rules[other].accepts(case) or rules[at].accepts(case))
    }
  }

  for other, rule in rules {
    if other != at and rule.merged_with(rules[at]) is some(both) { return (other, both) }
  }

  none
}

pub spec fn Space.is_possible(self, case: [Size]) -> Bool {
  @cases.has(case) and not covers(@rules, case)
}
