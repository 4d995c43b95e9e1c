// Rules for terrains. Only the tests and the scripts in test/ use this, and a script can't import a
// .tests file.

import ./pattern { Legend, Pattern }
import ./rules { Rule }

// Returns the legend in which `#` requires this terrain, `x` forbids it and `?` ignores a place.
pub fn legend_for<Class: Owned + Key + Copy>(terrain: Class) -> Legend<Class> {
  var legend = Legend<Class>()
  legend['#'] = :one_of([terrain])
  legend['x'] = :none_of([terrain])
  legend['?'] = :anything
  legend
}

const tile_pictures: List<Text> = [
  "?x? x#x ?x?", "?#? x#x ?x?", "?#? x#x ?#?", "?#x x## ?x?", "?## x## ?x?",
  "?#x x## ?#x", "?## x## ?#x", "?#x x## ?##", "?## x## ?##", "x#x ### x#x",
  "x## ### x#x", "x## ### x##", "x## ### ##x", "x## ### ###", "### ### ###",
]

// Returns the fifteen rules of a 47-tile set for each terrain. Each has an outcome of its own,
// counting from 1.
pub fn tile_sets<Class: Owned + Key + Copy>(terrains: [Class]) -> List<Rule<Class, Int>> {
  var rules = List<Rule<Class, Int>>()
  for terrain in terrains {
    legend = legend_for(terrain)
    for picture in tile_pictures {
      pattern = Pattern.parse(picture, legend)
      rules.push(Rule { pattern, outcome: rules.size + 1, symmetry: :turn })
    }
  }

  rules
}
