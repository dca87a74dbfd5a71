// Finds towns that were kept apart by their spelling, such as Zurich and Zürich. They aren't
// merged, since they may really be two places.
import text_search
import unicode

// Returns each group of names that differ only in accents, spaces and punctuation.
pub fn groups(names: [Text]) -> List<List<Text>> {
  // No two spellings of a town go unnoticed.
  claim every one in names {
    every other in names {
      if one != other and outline(one) == outline(other) {
        any group in result { group.has(one) and group.has(other) }
      }
    }
  }

  // No town is warned of by itself, or with one that it doesn't look like.
  claim every group in result {
    group.size > 1
      and every name in group { names.has(name) and outline(name) == outline(group[0]) }
  }

  names.group_by(name => outline(name)).values().filter(group => group.size > 1)
}

fn outline(name: Str) -> Text {
  var kept = ""
  for char in text_search.fold(name).chars {
    if unicode.is_letter(char) or unicode.is_digit(char) { kept.push_char(char) }
  }

  kept
}

test "names that differ in accents or punctuation are grouped" {
  names: List<Text> = ["Zürich", "St. Ives", "Bath", "Zurich", "St Ives", "Camp 1", "Camp 2"]
  expect groups(names).map(group => group.join("/")) == ["Zürich/Zurich", "St. Ives/St Ives"]
}
