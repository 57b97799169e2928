// Why a request was refused. The client gets "ERR" and the case's name.
pub type Refusal =
  | unknown_command  // There's no such command.
  | bad_arguments    // An argument is missing, malformed or out of range.
  | join_first       // The first line has to be JOIN.
  | already_joined   // Only the first line can be JOIN.
