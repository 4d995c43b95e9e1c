// Helpers that the other tests share. Their classes are Chars, so that pictures can show them.

import ./orientation { square_of }
import ./pattern { Legend, Neighborhood, Pattern }

pub fn legend() -> Legend<Char> {
  var symbols = Legend<Char>()
  symbols['?'] = :anything
  symbols['#'] = :one_of(['#'])
  symbols['.'] = :one_of(['.'])
  symbols['~'] = :one_of(['~'])
  symbols['x'] = :none_of(['#'])
  symbols
}

pub fn pattern_of(picture: Str) -> Pattern<Char> { Pattern.parse(picture, legend()) }

pub fn neighborhood_of(picture: Str) -> Neighborhood<Char> {
  classes = picture.replace(" ", "").char_list()
  square_of(place => classes[place])
}
