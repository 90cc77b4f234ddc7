// Cities that each belong to one country, and the rules that say so.
import conditions { Attribute, Schema }
import random { Rng }
import ./inputs { numbered, ruled }

// The cities are c0, c1 and so on, and `country_of` has each one's position in `countries`.
pub data Geography { countries: List<Text>, country_of: List<Size> }

// The ways to say which country each city is in. `by_halves` has two rules for each city, which
// share out the other countries between them. It needs countries that are named 0, 1 and so on.
pub type Wording = by_city | by_halves | by_pairs_of_cities | by_country | by_foreign_cities

// Gives each country this many cities, in order.
pub fn Geography.new(take countries: List<Text>, cities_each: Size) -> Geography {
  country_of = List.filled_by(countries.size * cities_each, city => Size(city / cities_each))
  Geography { countries, country_of }
}

pub fn Geography.attributes(self) -> List<Attribute> {
  [
    Attribute { name: "city", values: numbered(@country_of.size, "cN") },
    Attribute { name: "country", values: @countries },
  ]
}

// Only `by_halves` draws anything, which is where to split the countries.
pub fn Geography.rules(self, wording: Wording, edit rng: Rng) -> List<Text> {
  cities = List.filled_by(@country_of.size, city => city)
  var rules = List<Text>()
  for at, country in @countries {
    own = cities.filter(city => @country_of[city] == at).map(city => "c{city}")
    abroad = "country is not {country}"
    match wording {
      :by_city => rules.append(own.map(city => "city is {city} and {abroad}"))
      :by_halves => {
        for city in own {
          half = "in (0-{rng.below(@countries.size)})"
          rules.push("city is {city} and {abroad} and country {half}")
          rules.push("city is {city} and {abroad} and country not {half}")
        }
      }
      :by_pairs_of_cities => {
        for pair in own.chunks(2) { rules.push("city in ({pair.join(", ")}) and {abroad}") }
      }
      :by_country => rules.push("city in ({own.join(", ")}) and {abroad}")
      :by_foreign_cities => rules.push("city not in ({own.join(", ")}) and country is {country}")
    }
  }

  rules
}

// The other attributes come first, and the rules are declared country by country.
pub fn Geography.schema(self, wording: Wording, others: [Attribute] = []) -> Schema {
  var rng = random.new(0)
  ruled(copy others + @attributes(), @rules(wording, edit rng))
}
