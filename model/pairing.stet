// A one-to-one pairing of the expected vectors with the actual ones.

// `sources[i]` is the position of the actual vector that's paired with expected vector i.
pub type Pairing { pub readonly sources: List<Int> }
  claim is_one_to_one(@sources)

pub spec fn is_one_to_one(sources: [Int]) -> Bool {
  (every source in sources { 0 <= source < sources.size }) and every i in 0..sources.size {
    every j in 0..sources.size { i == j or sources[i] != sources[j] }
  }
}

pub spec fn is_in_order(sources: [Int]) -> Bool {
  every at, source in sources { source == at }
}

pub fn Pairing.in_order(count: Size) -> Pairing {
  claim result.sources.size == count and is_in_order(result.sources)

  Pairing { sources: List.filled_by(count, at => at) }
}

// The pairing with these sources, which have to be one to one.
pub fn Pairing.of(wanted: [Int]) -> Pairing {
  claim result.sources.size == wanted.size

  var sources = List<Int>.filled_by(wanted.size, at => at), places = copy sources
  for at, source in wanted {
    place = places[source]
    places[sources[at]] = place
    sources.swap(at, place)
  }

  Pairing { sources }
}

// The same pairs, with the two answers exchanged.
pub fn Pairing.inverse(self) -> Pairing {
  claim result.sources.size == @sources.size

  var places = List.filled(@sources.size, 0)
  for at, source in @sources { places[source] = at }
  Pairing.of(places)
}

// Pairs expected vector `at` with `source`, whose former partner gets the source that `at` had.
pub fn Pairing.pair(edit self, at: Int, source: Int) {
  claim @sources.size == old @sources.size and @sources[at] == source

  former_partner = @sources.find(source) else panic("there's no such actual vector")
  @sources.swap(at, former_partner)
}
