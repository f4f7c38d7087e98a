// Decodes a file's records, each after its companion's.
//
// A tiny record for a long history nearly always means that the test just follows its companion.
// So that's guessed, for whole chains of such tests, and the guesses are coded in lockstep. One is
// kept only if it gives the record's very bytes, which can then decode to nothing else.
//
// Chains can be thousands of tests long, which would leave most cores idle. So a round goes several
// steps down them, taking its guesses on trust, and then checks those all at once.
import parallel
import xxh
import ./forest { Forest }
import ./history { History, Run }
import ./outcome_model
import ./pairs { Pair }
import ./record { Job, Method, Record }
import ./tracks { Recorder, Test }

const steps_per_round = 32

// Work that rests on a wrong guess is wasted, so a test is put at that risk only this often.
const max_risks = 3

// A shorter history is as quick to decode as to guess.
const min_guessed_runs = 1024

// About the most bytes that it takes to follow a companion through this many runs.
fn following_size(run_count: Int) -> Int { 16 + run_count / 300 }

// The tests that are nobody's companion are left for last, and decoded abreast. Each holds memory
// until its runs can be shared, so there are only this many batches at a time.
const batches_at_once = 16

// The history holds a test's runs once it's `proposed`, but they may be wrong until it's
// `restored`.
type Stage = waiting | proposed | restored | left_for_last

data Progress { stage: Stage = :waiting, risks: u8 = 0, is_misguessed: Bool = false }

type Restorer {
  records: [Record],
  originals: List<Size>,       // For each test, the first that's stored in just the same way.
  children: List<List<Size>>,  // For each original, the originals that have it as a companion.
  progress: List<Progress>,
  leaves: List<Size> = [],
  attempt_count: Int = 0,  // Of guesses and decodings. It should be a few for each test.
}

// A test that's been given runs in this round, after any that it rests on.
data Proposal { index: Size, is_guess: Bool }

// Every record is decoded and checked either way, but counts take far less memory.
pub type Keep = runs | only_counts

// Returns how often each test changes, and if runs are to be kept, gives it those after its first.
// `forest` has the records' links.
pub fn restore(edit history: History, records: [Record], forest: Forest, keep: Keep) -> List<u32> {
  restorer = restore_in_rounds(edit history, records, forest)
  var counts = history.tests.map(subject => subject.tail.count)
  restorer.restore_leaves(edit history, edit counts, keep)
  for index, original in restorer.originals {
    if restorer.progress[original].stage is :waiting | :proposed { panic("a test wasn't restored") }
    history.share_runs(index, history.tests[original])
    counts[index] = counts[original]
  }

  match keep {
    :runs => history.finish()
    :only_counts => history.forget_changes()
  }

  counts
}

// Restores all but the tests that are left for last.
fn restore_in_rounds(edit history: History, records: [Record], forest: Forest) -> Restorer {
  from records

  var restorer = Restorer {
    records,
    originals: originals_of(history, records),
    children: List.filled(records.size, List<Size>()),
    progress: List.filled(records.size, Progress {}),
  }

  var ready = List<Size>()
  for index, link in forest.companions {
    if restorer.originals[index] != index { continue }
    if link is some(companion) {
      restorer.children[restorer.originals[companion]].push(index)
    } else {
      ready.push(index)
    }
  }

  while not ready.is_empty() { ready = restorer.run_round(edit history, ready) }
  restorer
}

fn originals_of(history: History, records: [Record]) -> List<Size> {
  var firsts = Map<(Run, Method, u64), Size>()
  List.filled_by(records.size, index => {
    found = records[index]
    key = (history.tests[index].first, found.method, xxh.xxh64(found.body))
    first = firsts.get_or_insert(key, index)
    if records[first].body == found.body { first } else { Size(index) }
  })
}

fn Restorer.parent(self, index: Size) -> Size? { @originals[try @records[index].companion()] }

fn Restorer.is_ready(self, index: Size) -> Bool {
  @progress[@parent(index) else return true].stage == :restored
}

fn Restorer.job(self, history: History, index: Size) -> Job {
  from self

  companion = @parent(index).map(parent => history.tests[parent])
  Job { record: @records[index], first: history.tests[index].first, companion }
}

fn Restorer.restore_leaves(self, edit history: History, edit counts: [u32], keep: Keep) {
  end = history.build_count()
  work = @leaves.map(index => @job(history, index).work(end))
  for batches in outcome_model.batches_abreast(work).chunks(batches_at_once) {
    decoded = parallel.map(batches, batch => {
      record.decode_batch(history, batch.map(at => @job(history, @leaves[at])))
    })

    for number, batch in take decoded {
      for i, runs in take batch {
        index = @leaves[batches[number][i]]
        counts[index] = runs.count
        if keep == :runs { history.set_runs(index, runs) }
      }
    }
  }
}

// Takes tests whose companions are restored, and returns the next such tests.
fn Restorer.run_round(edit self, edit history: History, ready: [Size]) -> List<Size> {
  var proposals = List<Proposal>(), next = ready.list()
  for _ in 0..steps_per_round {
    first_new = proposals.size
    @propose(edit history, next, edit proposals)
    next = @waiting_children(proposals[first_new..])
    next.retain(index => @progress[index].risks < max_risks)
  }

  @settle(history, proposals)

  // A test in `ready` that's still waiting was guessed wrongly, and will now be decoded.
  restored = proposals.filter(proposal => @progress[proposal.index].stage == :restored)
  ready.filter(index => @progress[index].stage == :waiting) + @waiting_children(restored)
}

fn Restorer.waiting_children(self, parents: [Proposal]) -> List<Size> {
  parents.flat_map(
    parent => @children[parent.index].filter(child => @progress[child].stage == :waiting)
  )
}

// Guesses or decodes these tests, whose companions have runs, and guesses any that follow them.
fn Restorer.propose(
  edit self,
  edit history: History,
  indexes: [Size],
  edit proposals: List<Proposal>,
) {
  var guesses = List<Guess>(), unguessed = List<Size>()
  for index in indexes {
    if @parent(index) is some(parent) and @may_follow(history, index, history.tests[parent]) {
      guesses.push(Guess { index, known: history.tests[parent] })
    } else if not @children[index].is_empty() {
      unguessed.push(index)
    } else if @is_ready(index) {
      @leaves.push(index)
      @progress[index].stage = :left_for_last
    }
  }

  @add_descendants(history, edit guesses)
  @attempt_count += guesses.size + unguessed.size
  for i, follower in guessed_tests(history, guesses) {
    index = guesses[i].index
    history.share_runs(index, follower)
    @progress[index].stage = :proposed
    proposals.push(Proposal { index, is_guess: true })
  }

  // Beside a wrong companion, even a good record may be refused.
  decoded: List<Recorder?> = parallel.map(unguessed, index => {
    @job(history, index).decode(history) catch refusal {
      if @is_ready(index) { fail refusal } else { none }
    }
  })

  for i, found in take decoded {
    index = unguessed[i]
    history.set_runs(index, take found else continue)
    @progress[index].stage = :proposed
    proposals.push(Proposal { index, is_guess: false })
  }
}

// That a test is on the track of `known`, which is an ancestor.
data Guess { index: Size, known: Test }

fn Restorer.may_follow(self, history: History, index: Size, known: Test) -> Bool {
  (track, start) = (history.tracks.whole(known.tail.track), history.tests[index].first.start)
  not @progress[index].is_misguessed
    and known.tail.count >= min_guessed_runs
    and @records[index].body.size <= following_size(known.tail.count)
    and start >= min(known.first.start, track.start)
}

fn Restorer.add_descendants(self, history: History, edit guesses: List<Guess>) {
  var at: Size = 0
  while guesses.get(at) is some(guess) {
    (parent, known) = (guess.index, guess.known)
    for index in @children[parent] {
      if @progress[index].risks < max_risks and @may_follow(history, index, known) {
        guesses.push(Guess { index, known })
      }
    }

    at += 1
  }
}

// Restores each proposal whose companion is restored, unless it's a guess that gives other bytes.
fn Restorer.settle(edit self, history: History, proposals: [Proposal]) {
  guessed = proposals.filter(proposal => proposal.is_guess).map(proposal => proposal.index)
  trials = guessed.map(index => {
    parent = @parent(index) else panic("only a linked test is guessed")
    Pair.of(history, history.tests[index], history.tests[parent])
  })

  bodies = pairs.encode_all(history, trials)
  var guess_count = 0
  for proposal in proposals {
    index = proposal.index
    is_wrong = proposal.is_guess and bodies[guess_count] != @records[index].body
    guess_count += Int(proposal.is_guess)
    @progress[index] = if not @is_ready(index) {
      Progress { ..@progress[index], stage: :waiting, risks: @progress[index].risks + 1 }
    } else if is_wrong {
      Progress { ..@progress[index], stage: :waiting, is_misguessed: true }
    } else {
      Progress { ..@progress[index], stage: :restored }
    }
  }
}

// Each track is walked once.
fn guessed_tests(history: History, guesses: [Guess]) -> List<Test> {
  claim every follower in result { history.tracks.holds(follower) }

  var order = List.filled_by(guesses.size, i => i)
  order.sort_by_int(i => history.tests[guesses[i].index].first.start)
  order.sort_by_int(i => guesses[i].known.tail.track)
  var tests = guesses.map(guess => history.tests[guess.index])
  for group in order.chunks_by(i => guesses[i].known.tail.track) {
    firsts = group.map(i => history.tests[guesses[i].index].first)
    for at, follower in history.tracks.followers(guesses[group[0]].known.tail.track, firsts) {
      tests[group[at]] = follower
    }
  }

  tests
}
