// The ways of asking that README.md recommends. They're here to be tested and proved. Users can't
// import this file, and copy them from README.md, which tests/readme.tests keeps the same.
import ./regions { Regions }

pub fn inside_any<T: Owned>(mentions: Regions<T>, depths: [Regions<T>]) -> Regions<T> {
  var found = mentions.not_inside(mentions)  // This is empty.
  for depth in depths { found = found.either(mentions.inside(depth)) }
  found
}

pub fn inside_none<T: Owned>(mentions: Regions<T>, depths: [Regions<T>]) -> Regions<T> {
  var found = mentions.not_inside(mentions)  // This is empty.
  for depth in depths { found = found.either(mentions.not_inside(depth)) }
  found
}

pub fn containing_any<T: Owned>(pages: Regions<T>, depths: [Regions<T>]) -> Regions<T> {
  var found = pages.not_inside(pages)  // This is empty.
  for depth in depths { found = found.either(pages.containing(depth)) }
  found
}

pub fn containing_none<T: Owned>(pages: Regions<T>, depths: [Regions<T>]) -> Regions<T> {
  var found = pages.not_inside(pages)  // This is empty.
  for depth in depths { found = found.either(pages.not_containing(depth)) }
  found
}
