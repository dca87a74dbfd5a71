// The known distances between towns, with one length for each pair.
import ./lengths { Length }

// Towns are numbered from 0.
pub type Town = Int

// For each town, the towns that it has a known distance to.
pub type Roads { pub readonly links: List<Map<Town, Length>> = [] }
  // A known distance is the same in both directions, and is between two different towns.
  claim every a: Town, b: Town { @known(a, b) == @known(b, a) }
  claim every a: Town, b: Town {
    if @known(a, b) is some(length) { length > 0 and a != b }
  }

pub fn Roads.new() -> Roads { Roads {} }

pub fn Roads.has(self, town: Town) -> Bool { 0 <= town < @links.size }

pub fn Roads.known(self, from: Town, to: Town) -> Length? {
  if @has(from) { @links[from].get(to) } else { none }
}

pub fn Roads.add_town(edit self) -> Town {
  claim result == (old @links).size and @links.size == result + 1
  claim every a: Town, b: Town { @known(a, b) == (old self).known(a, b) }

  @links.push(Map())
  @links.size - 1
}

pub fn Roads.connect(edit self, from: Town, to: Town, length: Length) {
  require @has(from), @has(to), from != to, length > 0
  claim @links.size == (old @links).size
  claim every a: Town, b: Town {
    is_changed = (a == from and b == to) or (a == to and b == from)
    @known(a, b) == if is_changed { length } else { (old self).known(a, b) }
  }

  @links[from][to] = length
  @links[to][from] = length
}
