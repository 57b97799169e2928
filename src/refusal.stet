// Why a request was refused. The client gets "ERR" and the case's name.
pub type Refusal =
  | unknown_command   // There's no such command.
  | bad_arguments     // An argument is missing, malformed or out of range.
  | join_first        // The first line has to be JOIN.
  | already_joined    // Only the first line can be JOIN.
  | bad_token         // That isn't a tutor's token.
  | try_later         // This address has tried too many wrong tokens.
  | tutor_only        // Only a tutor can ask for that.
  | unknown_call      // No call has those words in the club's language.
  | too_many          // There's no room for another call, label of this call, drill or scored name.
  | unknown_board     // That board wasn't sent on this connection, or it was too long ago.
  | call_changed      // The tutor has defined that call since that board.
  | unknown_drill     // No drill has exactly that name.
  | nothing_fits      // No call fits that drill, so it has no right answer.
  | question_open     // That has to wait until the answers have been revealed.
  | no_question       // There's nothing to reveal.
  | already_answered  // That name has an answer to this question, from any connection.
