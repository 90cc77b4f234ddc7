// And, on lists of alternatives. Or needs no code, since it just joins two lists.
import ./alternative { Alternative, covers }
import ./space { Space }

// The result isn't simplified, and may give any answer for an impossible case.
pub fn conjunction(space: Space, left: [Alternative], right: [Alternative]) -> List<Alternative> {
  claim every case: List<Size> {
    if space.is_possible(case) {
      covers(result, case) == (covers(left, case) and covers(right, case))
    }
  }

  var products = List<Alternative>()
  for i, first in left {
    region = (copy space.cases).within(first)
    for j, second in right {
      invariant every case: List<Size> {
        if space.is_possible(case) {
          covers(products, case)
            == (covers(left[..i], case) and covers(right, case)
              or first.accepts(case) and covers(right[..j], case))
        }
      }

      if not region.meets(second) { continue }
      var product = first
      product.intersect(second)
      products.push(product)
    }
  }

  products
}
