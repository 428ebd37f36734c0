// Pairs the lines of two copies of an index.
import graph
import ./formats { Listing, Name }

// Whether each of `count` lines has a partner of its own, among the positions below `limit`.
pub spec fn is_one_each(partners: [Int], count: Int, limit: Int) -> Bool {
  partners.size == count and every at, partner in partners {
    0 <= partner < limit and every earlier in 0..at { partners[earlier] != partner }
  }
}

// A line's partner has its checksum, or else is a new line with its name.
spec fn is_pairing(partners: [Int], lines: [Listing], candidates: [Listing]) -> Bool {
  is_one_each(partners, lines.size, candidates.size) and every at, line in lines {
    partner = candidates[partners[at]]
    partner.checksum == line.checksum or (partner.file == line.file and not lines.has(partner))
  }
}

type Part = name(Name) | checksum(List<u8>)

// A line that took the first candidate to fit could leave another with none. So this finds a
// largest flow from the lines, through their names and checksums, to the candidates.
fn propose(lines: [Listing], candidates: [Listing]) -> List<Int>? {
  claim if result is some(partners) { partners.size == lines.size }

  (listings, known) = (lines + candidates, Set.of(lines))
  (start, end) = (listings.size, listings.size + 1)
  var parts = Map<Part, Int>(), edges = List<(Int, Int)>()
  for node, listing in listings {
    name = parts.get_or_insert(:name(listing.file), end + 1 + parts.size)
    checksum = parts.get_or_insert(:checksum(listing.checksum), end + 1 + parts.size)
    if node < lines.size {
      edges.extend([(start, node), (node, name), (node, checksum)])
    } else {
      edges.extend([(checksum, node), (node, end)])
      if not known.has(listing) { edges.push((name, node)) }
    }
  }

  node_count = end + 1 + parts.size
  network = graph.Network.from_edges(node_count, edges) else panic("an index has at most 64 MiB")
  flow = network.max_flow(start, end, List.filled(edges.size, u32(1)))
  if flow.total < lines.size { return none }

  var onward = List.filled(node_count, List<Int>())
  for edge, (from, to) in edges {
    if flow.edge_flows[edge] == 1 { onward[from].push(to) }
  }

  List.filled_by(lines.size, line => {
    part = onward[line][0]
    (onward[part].pop() else panic("what flows in flows out")) - lines.size
  })
}

// The library's flow isn't proved, so its answer is checked.
fn find_partners(lines: [Listing], candidates: [Listing]) -> List<Int>? {
  claim if result is some(partners) { is_pairing(partners, lines, candidates) }

  partners = try propose(lines, candidates)
  known = Set.of(lines)
  var taken = Set<Int>()
  for at, partner in partners {
    (line, candidate) = (lines[at], candidates[partner])
    fits = candidate.checksum == line.checksum
      or (candidate.file == line.file and not known.has(candidate))
    if not fits or taken.has(partner) { panic("a flow keeps to its edges and their capacities") }
    taken.add(partner)
  }

  partners
}

// Whether each line that `index` has lost can be paired with one that it has gained.
//
// Pairing the whole lists isn't enough. If a.txt and b.txt have the same contents, an index that
// drops b.txt and lists a.txt twice would pass. Here the lists are sets, so a repeated line counts
// once, that index has gained nothing, and b.txt is left without a partner.
fn replaces_each_lost_line(suspect: [Listing], index: [Listing]) -> Bool {
  (had, has) = (Set.of(suspect), Set.of(index))
  (lost, gained) = (had.difference(has).keys(), has.difference(had).keys())
  find_partners(lost, gained) is not none
}

// Returns the position in `index` of the line that stands for each of `suspect`'s, or none if that
// would leave one out, or take one line for two.
pub fn stand_ins(suspect: [Listing], index: [Listing]) -> List<Int>? {
  claim if result is some(partners) { is_pairing(partners, suspect, index) }

  if not replaces_each_lost_line(suspect, index) { return none }
  find_partners(suspect, index)
}
