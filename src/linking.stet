// Decides which tests get a companion, and so which record each test is saved as.
import parallel
import ./forest { Forest }
import ./history { History }
import ./pairs { Numbering, Pair }
import ./record { Draft }
import ./search
import ./tracks { Test }

// A link that a test would like, and the size of its record with it.
data Offer { index: Size, companion: Size, size: Int }

// A record that has a link is smaller, with the link's own bytes, than the test's record would be
// alone. One that has no link is that very record.
pub spec fn is_no_loss(history: History, subject: Test, chosen: Draft) -> Bool {
  opaque

  if record.alone(history, subject) returns alone {
    if chosen.method is :linked(_) {
      chosen.bytes().size < alone.bytes().size
    } else {
      chosen == alone
    }
  }
}

spec fn has_no_loss(history: History, records: [Draft?]) -> Bool {
  records.size == history.tests.size and every index, found in records {
    if found is some(draft) { is_no_loss(history, history.tests[index], draft) }
  }
}

// Works in rounds. Each test asks for its best companion, and those that save the most are linked
// first. One whose link would make a cycle tries again, outside the tree that it's now the root of.
// That tree has taken in another test that was asking, so at most half of them try again.
pub fn choose_records(history: History) -> List<Draft> {
  claim result.size == history.tests.size

  // A link is kept only if it saves more bytes than it takes.
  claim every index, subject in history.tests { is_no_loss(history, subject, result[index]) }

  var records: List<Draft?> = parallel.map(history.tests, subject => {
    if subject.is_steady() { some(record.alone(history, subject)) } else { none }
  })

  var companions = List<Size?>.filled(history.tests.size, none)
  var seeking = List.filled_by(history.tests.size, index => Size(index))
  seeking.retain(index => not history.tests[index].is_steady())
  candidates = search.Index.new(history)
  while not seeking.is_empty() {
    invariant has_no_loss(history, records)

    roots = (Forest.of(copy companions) else panic("the links have a cycle")).roots()
    subjects = seeking.map(index => history.tests[index])
    linked = best_links(history, subjects, candidates.shortlists(history, seeking, roots))
    var offers = List<Offer>()
    for i, choice in take keep_if_smaller(history, subjects, linked) {
      index = seeking[i]
      companions[index] = choice.method.companion()
      if companions[index] is some(companion) {
        offers.push(Offer { index, companion, size: choice.size() })
      }

      records[index] = choice
    }

    seeking = turned_down(history, offers, roots)
    for index in seeking { companions[index] = none }
  }

  var chosen = List<Draft>()
  chosen.reserve_exact(records.size)
  for index, draft in take records {
    invariant chosen.size == index
    invariant every i in 0..index { is_no_loss(history, history.tests[i], chosen[i]) }

    chosen.push(take draft else panic("a test was never asked"))
  }

  chosen
}

// Returns the tests whose offers can't be taken. In each cycle that the offers would make, that's
// the one that saves the least, or the last of those. They're in order of what they'd have saved.
fn turned_down(history: History, offers: [Offer], roots: [Size]) -> List<Size> {
  var wishes = List<Size?>.filled(roots.size, none)
  for offer in offers { wishes[offer.index] = roots[offer.companion] }
  heights = forest.heights_of(wishes)
  var contested = with_savings(history, offers.filter(offer => heights[offer.index] is none))
  contested.sort_by_int(((_, saving)) => -saving)

  var losers = List<Size>()
  for (offer, _) in reverse contested {
    if wishes[offer.index] is none { continue }
    losers.push(offer.index)

    // That settles the whole cycle.
    var index = offer.index
    while wishes[index].take() is some(next) { index = next }
  }

  losers.reversed()
}

// Pairs each offer with how many bytes it saves.
fn with_savings(history: History, offers: [Offer]) -> List<(Offer, Int)> {
  var distinct = Numbering<Pair>.new()
  numbers = offers.map(
    offer => distinct.number(Pair.alone(history.tests[offer.index], history.build_count()))
  )
  sizes = pairs.encode_all(history, distinct.items()).map(body => record.size_of(:coded, body.size))
  List.filled_by(offers.size, i => (offers[i], sizes[numbers[i]] - offers[i].size))
}

// The search only estimates, so each test is really coded beside each name on its shortlist.
fn best_links(history: History, subjects: [Test], shortlists: [List<Size>]) -> List<Draft?> {
  claim every found in result {
    if found is some(draft) { draft.method is :linked(_) }
  }

  var distinct = Numbering<Pair>.new(), trials = List<Trial>(), first_trials: List<Size> = [0]
  for i, subject in subjects {
    for companion in shortlists[i] {
      pair = Pair.of(history, subject, history.tests[companion])
      trials.push(Trial { companion, body: distinct.number(pair) })
    }

    first_trials.push(trials.size)
  }

  bodies = pairs.encode_all(history, distinct.items())
  parallel.filled_by(subjects.size, i => {
    best = try trials[first_trials[i]..first_trials[i + 1]].min_by(
      trial => record.size_of(:linked(trial.companion), bodies[trial.body].size)
    )
    some(Draft { method: :linked(best.companion), body: bodies[best.body] })
  })
}

// Returns each test's linked record if that's smaller than its record alone, and otherwise that
// one.
fn keep_if_smaller(history: History, subjects: [Test], take linked: List<Draft?>) -> List<Draft> {
  require linked.size == subjects.size
  proved require every found in linked {
    if found is some(draft) { draft.method is :linked(_) }
  }

  claim result.size == subjects.size
  claim every i, subject in subjects { is_no_loss(history, subject, result[i]) }

  // A test that's just like the one before it would get the same answer.
  limits = linked.map(draft => draft?.size() else Int.max_value())
  var questions = List<(Test, Int)>(), numbers = List<Size>()
  for i, subject in subjects {
    invariant numbers.size == i
    invariant every k in 0..i { questions.get(numbers[k]) == (subjects[k], limits[k]) }

    if questions.last() != (subject, limits[i]) { questions.push((subject, limits[i])) }
    numbers.push(questions.size - 1)
  }

  answers =
    parallel.map(questions, ((subject, limit)) => record.alone_within(history, subject, limit))
  var chosen = List<Draft>()
  for i, draft in take linked {
    invariant chosen.size == i

    if answers[numbers[i]] is some(alone) {
      chosen.push(alone)
    } else {
      chosen.push(take draft else panic("it had no limit"))
    }
  }

  chosen
}

// A companion to try, and the position of what the test comes to beside it.
data Trial { companion: Size, body: u32 }
