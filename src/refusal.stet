// Why a request was refused. The client gets "ERR" and the case's name.
pub type Refusal =
  | unknown_command
  | bad_arguments  // There are too many or too few, or one is malformed or out of range.
  | forbidden      // The caller may not do that, or isn't in the round.
  | not_started
  | already_started
  | no_such_party
  | already_added
  | too_many_parties
  | no_shares_held   // Nobody would hold a share before the round, so a share has no price.
  | oversubscribed   // The pool and the notes would be worth all of the pre-money valuation.
  | too_many_shares  // Only a founder is told this. An investor gets `oversubscribed` instead.
  | wrong_version    // The terms aren't the ones that the caller tried to agree to.
