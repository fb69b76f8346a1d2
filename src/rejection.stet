// Why a request was refused. The client gets "ERR", the code for a script to test, and the message.

pub type Code =
  | unknown  // There's no such command.
  | syntax   // An argument is missing or malformed.
  | exists   // A table already has that name.
  | missing  // There's no such table or batch.
  | dates    // The dates aren't ones that have been loaded, or LOADED needs force.
  | derived  // Only a source can be marked.
  | mode     // The backfill isn't at a stage where that can be done.
  | changed  // The plan has changed since it was shown.
  | used     // It's read by another table, marked, corrected, held, or in a batch that's out.
  | limit    // One of the server's quotas would be exceeded.

pub data Rejection { code: Code, message: Text }

pub fn Rejection.new(code: Code, take message: Text) -> Rejection { Rejection { code, message } }
