// The ways in which a run can end.
import system

pub table Exit   | code: u8 {
  all_sent       | 0
  some_held_back | 1
  bad_input      | 2
  output_failed  | 3
  check_failed   | 4
}

pub data Failure { exit: Exit, message: LogLine }

pub fn bad_input(message: LogLine) -> Failure { Failure { exit: :bad_input, message } }

pub fn output_failed(message: LogLine) -> Failure { Failure { exit: :output_failed, message } }

pub fn check_failed(problem: LogLine) -> Failure {
  Failure { exit: :check_failed, message: "nothing was saved, because {problem}" }
}

// Words a CSV's refusal. A plain "{refusal}" would put the csv library's whole sentence in quotes.
pub fn cause_of<E: Shown>(refusal: E) -> LogLine { system.unquoted_line("{refusal}") }
