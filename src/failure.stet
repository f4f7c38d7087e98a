// How a command fails: with one line on standard error, and an exit code that says what went wrong.
import io

pub table FailureKind | exit_code: u8 {
  bad_input           | 1
  cannot_start        | 2
  cannot_write        | 3
  would_lose          | 4
}

pub data Failure { kind: FailureKind, message: Text }

pub fn input_failure(message: Str) -> Failure { Failure { kind: :bad_input, message } }

pub fn start_failure(message: Str) -> Failure { Failure { kind: :cannot_start, message } }

pub fn read_failure(error: io.Error) -> Failure { start_failure("{error}") }

pub fn write_failure(error: io.Error) -> Failure {
  Failure { kind: :cannot_write, message: "{error}" }
}

// The command won't save, since that would lose what's in the file.
pub fn loss_failure(message: Str) -> Failure { Failure { kind: :would_lose, message } }
