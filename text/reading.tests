import ../core/region { Region }
import ../names { Attribute }

// How many alternatives the reader hands on, before the whole condition is simplified.
fn count_read(text: Str) -> Size {
  attributes = List.filled_by(8, number => Attribute { name: "a{number}", values: ["y", "n"] })
  space = Space { cases: Region.whole(List.filled(8, Size(2))), rules: [] }
  parsed(Names.new(attributes), space, text).size
}

// Each text means "a0 is y or a1 is y", or else all the rest. Multiplied out, it has hundreds of
// alternatives. There are few enough groups that a reader which did that would still finish.
test "a run of ands is kept small as it's read" {
  group = each(
    "(a0 is y or a1 is y or aN is y or a0 is y)",
    "(a0 is y or a1 is y or aN is y) and always",
    "not (a0 is n and a1 is n and aN is n)",
    "((a0 is y or (a1 is y or aN is y)))",
  )

  run = List.filled_by(6, at => group.replace("N", "{at + 2}")).join(" and ")
  expect count_read(run) == 3
  expect count_read("never or ({run})") == 3
}

test "a run of ands is kept small where each group has just two alternatives" {
  run = List.filled_by(7, at => "(a0 is y or a{at + 1} is y)").join(" and ")
  expect count_read(run) == 2
}
