// Decides which tests get a companion, and so which record each test is saved as.
import parallel
import ./forest { Forest }
import ./history { History }
import ./pairs { Numbering, Pair }
import ./record
import ./search

// The record that a test would like, and its companion if it has one. The record includes the link.
data Choice { companion: Size?, bytes: List<u8> }

// A link that a test would like, and the size of its record with it.
data Offer { index: Size, companion: Size, size: Size }

// Works in rounds. Each test asks for its best companion, and those that save the most are linked
// first. One whose link would make a cycle tries again, outside the tree that it's now the root of.
// That tree has taken in another test that was asking, so at most half of them try again.
pub fn choose_records(history: History) -> List<List<u8>> {
  claim result.size == history.tests.size

  // A link is kept only if it saves more bytes than it takes.
  tested claim every index in 0..result.size {
    is_no_loss(result[index], record.alone(history, index))
  }

  var records = parallel.filled_by(history.tests.size, index => {
    if history.tests[index].is_steady() { record.alone(history, index) } else { List<u8>() }
  })

  var companions = List<Size?>.filled(history.tests.size, none)
  var seeking = List.filled_by(history.tests.size, index => Size(index))
  seeking.retain(index => not history.tests[index].is_steady())
  candidates = search.Index.new(history)
  while not seeking.is_empty() {
    roots = (Forest.of(copy companions) else panic("the links have a cycle")).roots()
    choices = best_choices(history, seeking, candidates.shortlists(history, seeking, roots))
    var offers = List<Offer>()
    for i, choice in take choices {
      index = seeking[i]
      if choice.companion is some(companion) {
        offers.push(Offer { index, companion, size: choice.bytes.size })
      }

      (companions[index], records[index]) = (choice.companion, choice.bytes)
    }

    seeking = turned_down(history, offers, roots)
    for index in seeking { companions[index] = none }
  }

  records
}

// Returns the tests whose offers can't be taken. In each cycle that the offers would make, that's
// the one that saves the least, or the last of those. They're in order of what they'd have saved.
fn turned_down(history: History, offers: [Offer], roots: [Size]) -> List<Size> {
  var wishes = List<Size?>.filled(roots.size, none)
  for offer in offers { wishes[offer.index] = roots[offer.companion] }
  heights = forest.heights_of(wishes)
  var contested = with_savings(history, offers.filter(offer => heights[offer.index] is none))
  contested.sort_by_int(((_, saving)) => -saving)

  var losers = List<Size>()
  for (offer, _) in reverse contested {
    if wishes[offer.index] is none { continue }
    losers.push(offer.index)

    // That settles the whole cycle.
    var index = offer.index
    while wishes[index].take() is some(next) { index = next }
  }

  losers.reversed()
}

// Pairs each offer with how many bytes it saves.
fn with_savings(history: History, offers: [Offer]) -> List<(Offer, Int)> {
  var distinct = Numbering<Pair>.new()
  numbers = offers.map(
    offer => distinct.number(Pair.alone(history.tests[offer.index], history.build_count()))
  )
  sizes = pairs.encode_all(history, distinct.items()).map(body => record.coded(body).size)
  List.filled_by(offers.size, i => (offers[i], sizes[numbers[i]] - offers[i].size))
}

spec fn is_no_loss(chosen: [u8], alone: [u8]) -> Bool {
  chosen == alone or chosen.size < alone.size
}

// The search only estimates, so each test is really coded beside each name on its shortlist.
fn best_choices(history: History, seeking: [Size], shortlists: [List<Size>]) -> List<Choice> {
  var distinct = Numbering<Pair>.new(), trials = List<Trial>(), first_trials: List<Size> = [0]
  for i, index in seeking {
    for companion in shortlists[i] {
      pair = Pair.of(history, history.tests[index], history.tests[companion])
      trials.push(Trial { companion, body: distinct.number(pair) })
    }

    first_trials.push(trials.size)
  }

  bodies = pairs.encode_all(history, distinct.items())
  var linked = parallel.filled_by(seeking.size, i => {
    best = try trials[first_trials[i]..first_trials[i + 1]].min_by(
      trial => record.linked_size(trial.companion, bodies[trial.body].size)
    )
    some(Choice {
      companion: best.companion,
      bytes: record.linked(best.companion, bodies[best.body]),
    })
  })

  // A test that's just like the one before it would get the same answer.
  limits = linked.map(choice => choice?.bytes.size else Int.max_value())
  var leaders = List<Int>()
  numbers = List.filled_by(seeking.size, i => {
    if i == 0
        or limits[i] != limits[i - 1]
        or history.tests[seeking[i]] != history.tests[seeking[i - 1]] {
      leaders.push(i)
    }

    leaders.size - 1
  })

  alone = parallel.map(leaders, i => record.alone_within(history, seeking[i], limits[i]))
  List.filled_by(seeking.size, i => {
    bytes = alone[numbers[i]] else return linked[i].take() else panic("it had no limit")
    Choice { companion: none, bytes }
  })
}

// A companion to try, and the position of what the test comes to beside it.
data Trial { companion: Size, body: u32 }
