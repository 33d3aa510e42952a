// Why a request was rejected. The client gets "ERR" and the case's name.
pub type Rejection =
  | unknown    // There's no such command.
  | args       // It has the wrong number of arguments.
  | bad        // An argument is malformed or out of range.
  | denied     // The token is wrong, or the command is for the other role.
  | busy       // There are too many connections, or this address has sent too many wrong tokens.
  | missing    // There's no such confirmation, submission or receipt.
  | conflict   // The attempt was first reported with another number of parts, and is now disputed.
  | full       // There are too many submissions, departure times or receipts (see README.md).
  | unrelated  // The receipt couldn't belong to that submission.
