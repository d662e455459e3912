// Lets tests measure a search's work, with no counter in the search and no clock.

// How many points a search looks at, if none of them is in the way.
//
// This runs the real search on decoys that are all in the way, so it returns the first one that it
// looks at. That one is then moved off, until the search finds no more.
pub fn count_looks(index: Index, position: [F64], spacing: F64) -> Int {
  var decoys = List.filled(index.points.size, Point { position, spacing }), looks = 0
  while index.root.find_within_spacing(decoys, position, spacing) is some(id) {
    decoys[id].position[0] = F64.infinity()
    looks += 1
  }

  looks
}
