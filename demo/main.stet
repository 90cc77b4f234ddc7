// A program that uses the package. It tidies a shop's saved filter, edits it, and shows what the
// edit changed.
import conditions { Attribute, Case, Schema }

const saved_filter = """
  (size is small and region is north)
  or (size is medium and not region in (south, west))
  or (size is huge and region is north and gift is yes)
  or (size is small and gift is no and region is north)
  """

fn described(case: Case?) -> Text {
  values = case else return "nothing"
  values.map((attribute, value) => "{attribute}={value}").join(", ")
}

fn main() {
  any_order = Schema.new([
    Attribute { name: "size", values: ["small", "medium", "large", "huge"] },
    Attribute { name: "region", values: ["north", "south", "west"] },
    Attribute { name: "gift", values: ["yes", "no"] },
  ])

  Console.print("Simplified:    {any_order.parse(saved_filter)}")

  // Huge orders only go north, so the filter needn't say that.
  shop = any_order.ruling_out(any_order.parse("size is huge and region is not north"))
  filter = shop.parse(saved_filter)
  Console.print("In this shop:  {filter}")
  Console.print("Its opposite:  {filter.not()}")
  Console.print("Without size:  {filter.without("size")}")

  edited = filter.and(shop.one_of("gift", ["yes"])).or(shop.parse("size is large and gift is yes"))
  comparison = filter.compare(edited)
  Console.print("After an edit: {edited}")
  Console.print("It lost:       {described(comparison.only_first)}")
  Console.print("It gained:     {described(comparison.only_second)}")
}
