// The plain version of linking.
import parallel
import ./forest { Forest }
import ./history { History }
import ./record
import ./search

// A test's record if it's linked to this companion. The record includes the link.
data Offer { index: Size, companion: Size, bytes: List<u8> }

// Works in rounds. Each test asks for its best companion, and those that save the most are linked
// first. One whose link would make a cycle tries again, outside the tree that it's now the root of.
// That tree has taken in another test that was asking, so at most half of them try again.
pub fn choose_records(history: History) -> List<List<u8>> {
  alone = parallel.map(history.tests, subject => record.alone(subject, history.build_count()))
  var records = copy alone, forest = Forest.new(history.tests.size)
  var seeking = List.filled_by(history.tests.size, index => Size(index))
  seeking.retain(index => not history.tests[index].is_steady())
  while not seeking.is_empty() {
    var offers = best_offers(history, seeking, forest.roots())
    offers.sort_by_int(offer => offer.bytes.size - alone[offer.index].size)
    seeking.clear()
    for offer in take offers {
      if offer.bytes.size >= alone[offer.index].size { continue }
      if forest.link(offer.index, offer.companion) {
        records[offer.index] = offer.bytes
      } else {
        seeking.push(offer.index)
      }
    }
  }

  records
}

// The search only estimates, so each test is really coded beside each name on its shortlist.
fn best_offers(history: History, seeking: [Size], roots: [Size]) -> List<Offer> {
  shortlists = search.shortlists(history, seeking, roots)
  best = parallel.filled_by(seeking.size, i => {
    index = seeking[i]
    offers = shortlists[i].map(companion => Offer {
      index,
      companion,
      bytes: record.linked(history, index, companion),
    })

    offers.min_by(offer => offer.bytes.size)
  })

  best.filter_map(offer => offer)
}
