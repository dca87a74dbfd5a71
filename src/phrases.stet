// How towns are named, both in a tour's table and in the notes.
import ./atlas { Atlas }
import ./roads { Town }

// As in "Ayr to Bath".
pub fn from_to(atlas: Atlas, from: Town, to: Town) -> Text {
  "{atlas.names[from]} to {atlas.names[to]}"
}

// As in "through Bath, Cork". `way` includes both ends, which aren't named.
pub fn through(atlas: Atlas, way: [Town]) -> Text {
  var text = "through "
  for at, town in way[1..way.size - 1] {
    if at > 0 { text.add(", ") }
    text.add(atlas.names[town])
  }

  text
}
