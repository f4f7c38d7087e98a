// Decides which tests get a companion, and so which record each test is saved as.
import parallel
import ./forest { Forest }
import ./history { History }
import ./record
import ./search

// A test's record if it's linked to this companion. The record includes the link.
data Offer { index: Size, companion: Size, bytes: List<u8> }

// Works in rounds. Each test asks for its best companion, and those that save the most are linked
// first. One whose link would make a cycle tries again, outside the tree that it's now the root of.
// That tree has taken in another test that was asking, so at most half of them try again.
pub fn choose_records(history: History) -> List<List<u8>> {
  claim result.size == history.tests.size

  // A link is kept only if it saves more bytes than it takes.
  tested claim every index in 0..result.size {
    is_no_loss(result[index], record.alone(history, index))
  }

  alone = parallel.filled_by(history.tests.size, index => record.alone(history, index))
  var records = copy alone, companions = List<Size?>.filled(history.tests.size, none)
  var seeking = List.filled_by(history.tests.size, index => Size(index))
  seeking.retain(index => not history.tests[index].is_steady())
  candidates = search.Index.new(history)
  while not seeking.is_empty() {
    roots = (Forest.of(copy companions) else panic("the links have a cycle")).roots()
    var offers = best_offers(history, seeking, candidates.shortlists(history, seeking, roots))
    offers.retain(offer => offer.bytes.size < alone[offer.index].size)
    seeking = turned_down(offers, roots, alone)
    for offer in take offers {
      (companions[offer.index], records[offer.index]) = (offer.companion, offer.bytes)
    }

    for index in seeking { (companions[index], records[index]) = (none, alone[index]) }
  }

  records
}

// Returns the tests whose offers can't be taken. In each cycle that the offers would make, that's
// the one that saves the least, or the last of those. They're in order of what they'd have saved.
fn turned_down(offers: [Offer], roots: [Size], alone: [List<u8>]) -> List<Size> {
  var wishes = List<Size?>.filled(roots.size, none)
  for offer in offers { wishes[offer.index] = roots[offer.companion] }
  heights = forest.heights_of(wishes)
  var contested = offers.filter(offer => heights[offer.index] is none)
  contested.sort_by_int(offer => offer.bytes.size - alone[offer.index].size)

  var losers = List<Size>()
  for offer in reverse contested {
    if wishes[offer.index] is none { continue }
    losers.push(offer.index)

    // That settles the whole cycle.
    var index = offer.index
    while wishes[index].take() is some(next) { index = next }
  }

  losers.reversed()
}

spec fn is_no_loss(chosen: [u8], alone: [u8]) -> Bool {
  chosen == alone or chosen.size < alone.size
}

// The search only estimates, so each test is really coded beside each name on its shortlist.
fn best_offers(history: History, seeking: [Size], shortlists: [List<Size>]) -> List<Offer> {
  best = parallel.filled_by(seeking.size, i => {
    index = seeking[i]
    offers = shortlists[i].map(companion => Offer {
      index,
      companion,
      bytes: record.linked(history, index, companion),
    })

    offers.min_by(offer => offer.bytes.size)
  })

  best.filter_map(offer => offer)
}
