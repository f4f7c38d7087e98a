// What a track's bytes mean. This is the model that the claims about outcomes are written in.
import ./history { Outcome }

// A run, by how many builds it lasts.
pub spec data Streak { outcome: Outcome, length: Int }

// The runs that these bytes hold. tracks.stet describes them.
pub spec fn streaks_in(bytes: [u8]) -> List<Streak> {
  head = bytes.first() else return []
  if head >= 128 { return streaks_in(bytes[1..]) }
  outcome = Outcome.all.get(Int(head) / 16) else :absent
  [Streak { outcome, length: Int(head) % 16 + 16 * high_part(bytes[1..]) }] + streaks_in(bytes[1..])
}

// The rest of a length, if these bytes come after a run's first.
pub spec fn high_part(bytes: [u8]) -> Int {
  claim result >= 0

  byte = bytes.first() else return 0
  if byte < 128 { 0 } else { Int(byte) - 128 + 128 * high_part(bytes[1..]) }
}

// The outcome this many builds after the first run starts. There's none before that, or after the
// last run.
pub spec fn outcome_in(streaks: [Streak], offset: Int) -> Outcome? {
  claim if offset < 0 { result is none }

  first = try streaks.first()
  if offset < 0 { return none }
  if offset < first.length {
    first.outcome
  } else {
    outcome_in(streaks[1..], offset - first.length)
  }
}

// Each run has at least one build, and another outcome than the run before it.
pub spec fn are_runs(streaks: [Streak]) -> Bool {
  (every streak in streaks { streak.length >= 1 })
    and every i in 1..streaks.size { streaks[i - 1].outcome != streaks[i].outcome }
}

pub spec fn total_length(streaks: [Streak]) -> Int { streaks.sum(streak => streak.length) }

// The bytes don't begin in the middle of a run.
pub spec fn begins_a_run(bytes: [u8]) -> Bool { bytes.is_empty() or bytes[0] < 128 }

// Bytes that begin a run mean the same, whatever comes before them.
pub proof fn streaks_join(early: [u8], late: [u8]) {
  require begins_a_run(late)

  claim streaks_in(early + late) == streaks_in(early) + streaks_in(late)
  claim high_part(early + late) == high_part(early)

  if not early.is_empty() { streaks_join(early[1..], late) }
}

// The bytes that come after a run's first, for this much of its length.
pub spec fn high_bytes(high: Int) -> List<u8> {
  claim streaks_in(result) == []
  claim high_part(result) == max(high, 0)

  if high <= 0 { [] } else { [u8(128 + high % 128)] + high_bytes(high / 128) }
}

// Every build that the runs cover has an outcome.
pub proof fn covers(streaks: [Streak], offset: Int) {
  require 0 <= offset < total_length(streaks)

  claim outcome_in(streaks, offset) is not none

  if offset >= streaks[0].length { covers(streaks[1..], offset - streaks[0].length) }
}

// The last build that the runs cover has the last run's outcome.
pub proof fn ends_with_last(streaks: [Streak]) {
  require not streaks.is_empty(), every streak in streaks { streak.length >= 1 }

  claim outcome_in(streaks, total_length(streaks) - 1) == streaks[streaks.size - 1].outcome

  if streaks.size > 1 { ends_with_last(streaks[1..]) }
}

// Two tests that begin with the same runs have the same outcomes, until the shorter of their next
// runs ends if that has the same outcome too.
pub proof fn agree_for(a: [Streak], b: [Streak], count: Int, offset: Int) {
  require 0 <= count < min(a.size, b.size), a[..count] == b[..count]
  require every streak in a[..count] { streak.length >= 0 }
  require offset
    < total_length(a[..count])
      + if a[count].outcome == b[count].outcome { min(a[count].length, b[count].length) } else { 0 }

  claim outcome_in(a, offset) == outcome_in(b, offset)

  if count > 0 { agree_for(a[1..], b[1..], count - 1, offset - a[0].length) }
}
