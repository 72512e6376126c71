// Why a run stops early, with its exit code and its message.
const exit_bad_input: u8 = 1
pub const exit_unreadable: u8 = 2
pub const exit_output_lost: u8 = 3

pub data Failure { exit_code: u8, message: Text } where exit_code != 0

pub fn bad_input(source: Str, problem: Str) -> Failure {
  Failure { exit_code: exit_bad_input, message: "{source}: {problem}" }
}
