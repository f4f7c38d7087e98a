// What a track's bytes mean. This is the model that the claims about outcomes are written in.
import ./history { Outcome }

// A run, by how many builds it lasts.
pub spec data Streak { outcome: Outcome, length: Int }

// The runs that these bytes hold. tracks.stet describes them.
pub spec fn streaks_in(bytes: [u8]) -> List<Streak> {
  head = bytes.first() else return []
  if head >= 128 { return streaks_in(bytes[1..]) }
  outcome = Outcome.all.get(Int(head) / 16) else :absent
  [Streak { outcome, length: Int(head) % 16 + 16 * high_part(bytes[1..]) }] + streaks_in(bytes[1..])
}

// The rest of a length, if these bytes come after a run's first.
pub spec fn high_part(bytes: [u8]) -> Int {
  claim result >= 0

  byte = bytes.first() else return 0
  if byte < 128 { 0 } else { Int(byte) - 128 + 128 * high_part(bytes[1..]) }
}

// The outcome this many builds after the first run starts. There's none before that, or after the
// last run.
pub spec fn outcome_in(streaks: [Streak], offset: Int) -> Outcome? {
  claim if offset < 0 { result is none }

  first = try streaks.first()
  if offset < 0 { return none }
  if offset < first.length {
    first.outcome
  } else {
    outcome_in(streaks[1..], offset - first.length)
  }
}
