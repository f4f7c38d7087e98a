// Decodes a file's records, each after its companion's.
//
// A tiny record for a long history nearly always means that the test just follows its companion.
// So that's guessed, for whole chains of such tests, and the guesses are coded in lockstep. One is
// kept only if it gives the record's very bytes, which can then decode to nothing else.
import parallel
import xxh
import ./forest { Forest }
import ./history { History, Run }
import ./pairs { Pair }
import ./record { Method, Record }
import ./tracks { Recorder, Test }

// A guess is wasted if one that it rests on is wrong, so a test is decoded after this many.
const max_guesses = 2

// A shorter history is as quick to decode.
const min_guessed_runs = 1024

// The tests that are nobody's companion are left for last, when they can keep all the cores busy.
// They're decoded this many at a time, since each holds memory until its runs can be shared.
const max_leaves_at_once = 1024

// About the most bytes that it takes to follow a companion through this many runs.
fn following_size(run_count: Int) -> Int { 40 + run_count / 256 }

type Restorer {
  records: [Record],
  originals: List<Size>,       // For each test, the first that's stored in just the same way.
  children: List<List<Size>>,  // For each original, the originals that have it as a companion.
  guesses_left: List<u8>,
  leaves: List<Size> = [],  // The tests that have been put off.
}

// Gives each test the runs after its first. `forest` has the records' links.
pub fn restore(edit history: History, records: [Record], forest: Forest) {
  var restorer = Restorer {
    records,
    originals: originals_of(history, records),
    children: List.filled(records.size, List<Size>()),
    guesses_left: List.filled(records.size, u8(max_guesses)),
  }

  var ready = List<Size>()
  for index, link in forest.companions {
    if restorer.originals[index] != index { continue }
    if link is some(companion) {
      restorer.children[restorer.originals[companion]].push(index)
    } else {
      ready.push(index)
    }
  }

  while not ready.is_empty() or not restorer.leaves.is_empty() {
    ready = restorer.restore_wave(edit history, ready)
  }

  for index, original in restorer.originals { history.tests[index] = history.tests[original] }
  history.tracks.finish()
}

fn originals_of(history: History, records: [Record]) -> List<Size> {
  var firsts = Map<(Run, Method, u64), Size>()
  List.filled_by(records.size, index => {
    found = records[index]
    key = (history.tests[index].first, found.method, xxh.xxh64(found.body))
    first = firsts.get_or_insert(key, index)
    if records[first].body == found.body { first } else { Size(index) }
  })
}

fn Restorer.companion_of(self, history: History, index: Size) -> Test? {
  history.tests[@originals[try @records[index].companion()]]
}

// Takes tests whose companions are known. Returns the next such tests.
fn Restorer.restore_wave(edit self, edit history: History, ready: [Size]) -> List<Size> {
  var guesses = List<Guess>(), unguessed = List<Size>(), next = List<Size>()
  for index in ready {
    if @companion_of(history, index) is some(known) and @may_follow(history, index, known) {
      guesses.push(Guess { index, known, after: none })
    } else if @children[index].is_empty() {
      @leaves.push(index)
    } else {
      unguessed.push(index)
    }
  }

  if ready.is_empty() {
    unguessed = @leaves.split_off(max(@leaves.size - max_leaves_at_once, 0))
  }

  @add_descendants(history, edit guesses)
  var guessed = guessed_tests(history, guesses)
  (tried, trials) = trials_of(history, guesses, edit guessed)
  batches = pairs.batches_of(trials)

  // It's all one loop, since waking the other cores can take as long as a job does.
  results: List<Result> = parallel.filled_by(batches.size + unguessed.size, job => {
    if batches.get(job) is some(batch) { return :coded(pairs.encode_batch(history, trials, batch)) }
    index = unguessed[job - batches.size]
    :decoded(
      @records[index].decode(history, history.tests[index].first, @companion_of(history, index))
    )
  })

  for job, result in take results {
    match take result {
      :coded(bodies) => for at, body in bodies {
        i = tried[batches[job][at]]
        if body != @records[guesses[i].index].body { guessed[i] = none }
      }
      :decoded(runs) => {
        index = unguessed[job - batches.size]
        history.tests[index] = history.tracks.add(runs, history.build_count())
        next.extend(@children[index])
      }
    }
  }

  next + @settle(edit history, guesses, guessed)
}

type Result = coded(List<List<u8>>) | decoded(Recorder)

// Keeps each guess that gave the right bytes, and rests only on others that did. Returns the tests
// that are then ready.
fn Restorer.settle(
  edit self,
  edit history: History,
  guesses: [Guess],
  take tests: List<Test?>,
) -> List<Size> {
  var next = List<Size>()
  for i, guess in guesses {
    if guess.after is some(earlier) and tests[earlier] is none {
      tests[i] = none
      @guesses_left[guess.index] -= 1
    } else if tests[i] is some(restored) {
      history.tests[guess.index] = restored
      for child in @children[guess.index] {
        if not @may_follow(history, child, guess.known) { next.push(child) }
      }
    } else {
      @guesses_left[guess.index] = 0
      next.push(guess.index)
    }
  }

  next
}

// That a test is on the track of `known`, which is its nearest ancestor that's been restored. If
// its companion is only guessed too, `after` is the position of that guess.
data Guess { index: Size, known: Test, after: Size? }

fn Restorer.may_follow(self, history: History, index: Size, known: Test) -> Bool {
  track = history.tracks.whole(known.tail.track)
  @guesses_left[index] > 0
    and known.tail.count >= min_guessed_runs
    and @records[index].body.size <= following_size(known.tail.count)
    and history.tests[index].first.start >= min(known.first.start, track.start)
}

fn Restorer.add_descendants(self, history: History, edit guesses: List<Guess>) {
  var at: Size = 0
  while guesses.get(at) is some(guess) {
    (parent, known) = (guess.index, guess.known)
    for index in @children[parent] {
      if @may_follow(history, index, known) { guesses.push(Guess { index, known, after: at }) }
    }

    at += 1
  }
}

// Returns the positions of the guesses that can be tried, and a pair for each. The rest are
// dropped.
fn trials_of(history: History, guesses: [Guess], edit tests: [Test?]) -> (List<Size>, List<Pair>) {
  var tried = List<Size>(), trials = List<Pair>()
  for i, guess in guesses {
    companion = if guess.after is some(earlier) { tests[earlier] } else { some(guess.known) }
    if tests[i] is some(own) and companion is some(theirs) {
      tried.push(i)
      trials.push(Pair.of(history, own, theirs))
    } else {
      tests[i] = none
    }
  }

  (tried, trials)
}

// Each track is walked once. There's no test if its second run would repeat its first outcome.
fn guessed_tests(history: History, guesses: [Guess]) -> List<Test?> {
  var order = List.filled_by(guesses.size, i => i)
  order.sort_by_int(i => history.tests[guesses[i].index].first.start)
  order.sort_by_int(i => guesses[i].known.tail.track)
  var tests = List<Test?>.filled(guesses.size, none)
  for group in order.chunks_by(i => guesses[i].known.tail.track) {
    firsts = group.map(i => history.tests[guesses[i].index].first)
    for at, follower in history.tracks.followers(guesses[group[0]].known.tail.track, firsts) {
      tests[group[at]] = follower
    }
  }

  tests
}
