// Why a request was refused. The client gets "ERR" and the case's name.
pub type Refusal =
  | unknown_command
  | bad_arguments  // There are too many or too few, or one is malformed or out of range.
  | forbidden      // Only a founder may do that.
  | already_started
