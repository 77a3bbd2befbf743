// Proves how far what an investor is sent can depend on the other parties' rows. Nothing calls this
// code. It doesn't cover how long a reply takes, or what can be worked out from the totals.
import ./access { Caller }
import ./refusal { Refusal }
import ./report
import ./round { Round, View }
import ./state { Command, State }
import ./terms { Name, Party }

// ## The model

// The two rounds have the same totals and the same row for this party. Any other row may differ.
spec fn look_alike(a: Round, b: Round, name: Name) -> Bool {
  (x, y) = (a.table(), b.table())
  a.version == b.version
    and x.terms.valuation == y.terms.valuation
    and x.terms.pool == y.terms.pool
    and x.terms.size == y.terms.size
    and x.price == y.price
    and x.pool == y.pool
    and x.total == y.total
    and x.terms.parties.size == y.terms.parties.size
    and x.terms.parties.sum(party => party.held) == y.terms.parties.sum(party => party.held)
    and x.terms.parties.sum(party => party.offer.units)
      == y.terms.parties.sum(party => party.offer.units)
    and x.rows.sum(row => row.allocation().units) == y.rows.sum(row => row.allocation().units)
    and a.agreed_count() == b.agreed_count()
    and a.has_agreed(name) == b.has_agreed(name)
    and any row in x.rows { row.party.name == name and y.rows.has(row) }
}

// The last changes may differ too, unless the investor is told of either.
pub proof fn text_depends_only_on_own_row_and_totals(a: State, b: State, investor: Caller) {
  require investor.role is :investor
  require a.round is some(first)
    and b.round is some(second)
    and look_alike(first, second, investor.name)
    and first.change_told_to(investor) == second.change_told_to(investor)

  claim a.view_for(investor) == b.view_for(investor)
  claim report.render(a.view_for(investor)) == report.render(b.view_for(investor))

  if a.view_for(investor) is some(first) and b.view_for(investor) is some(second) {
    prove first.summary.held + first.summary.issued + first.summary.pool == first.summary.total
    prove second.summary.held + second.summary.issued + second.summary.pool == second.summary.total
    prove first.summary == second.summary
    prove first.entries[0].row == second.entries[0].row
    prove first.entries == second.entries
  }
}

pub proof fn an_outsider_is_only_sent_waiting(state: State, investor: Caller) {
  require investor.role is :investor
  require if state.round is some(current) { not current.terms().lists(investor.name) }

  claim report.render(state.view_for(investor)) == "WAITING\n"
}

// The terms of every party but this one.
spec fn others_in(state: State, name: Name) -> List<Party> {
  current = state.round else return []
  current.terms().parties.filter(party => party.name != name)
}

// If an investor is told of the command that made a version, it left every other party's terms as
// they were, and its sender is a founder or they themselves.
pub fn last_line_tells_of_nobody_else(
  state: State,
  sender: Caller,
  command: Command,
  investor: Caller,
) -> ProofOnly<Bool> fails nothing {
  claim result

  var after = copy state
  version = after.run(sender, command) catch _ { return proof_only(true) }
  if investor.role is :founder or state.round?.version == version { return proof_only(true) }
  last = after.view_for(investor)?.last_change else return proof_only(true)
  proof_only(
    last.sender == sender
      and (sender.role is :founder or sender.name == investor.name)
      and others_in(after, investor.name) == others_in(state, investor.name)
  )
}

// ## The replies

type Reply = ok(version: Int) | refused(Refusal)

fn reply_to(state: State, caller: Caller, command: Command) -> Reply {
  var draft = copy state
  :ok(draft.run(caller, command) catch reason { return :refused(reason) })
}

// True if the command sets the valuation, the pool or the investor's own money to a new value.
spec fn proposes_new_terms(view: View, command: Command) -> Bool {
  :act(:change(change)) = command else return false
  match change {
    :set_valuation(amount) => amount != view.summary.valuation
    :set_pool(percent) => percent != view.summary.pool_percent
    :set_offer(name, amount) =>
      view.entries is [own] and own.row.party.name == name and own.row.party.offer != amount
    :add(_) | :remove(_) | :set_held(_, _) | :set_note(_, _) => false
    :set_size(_) | :set_pro_rata(_, _) | :set_reserve(_, _) => false
  }
}

// True if this is the reply that an investor could work out from their own view.
spec fn is_foreseen(reply: Reply, view: View, investor: Caller, command: Command) -> Bool {
  version = view.summary.version
  if proposes_new_terms(view, command) { return reply is :ok(next) and next == version + 1 }
  match command {
    :act(:start(_, _)) => reply == :refused(:forbidden)
    :act(:change(change)) if not round.is_permitted(investor, true, change) =>
      reply == :refused(:forbidden)
    :agree(named) if named != version => reply == :refused(:wrong_version)
    :act(:change(_)) | :agree(_) | :retract => reply is :ok(same) and same == version
  }
}

// Others' rows reach a reply in one way only: new terms may be refused, always with the same word.
// So two rounds that look alike can't be told apart by a command, unless one of them accepts it and
// everyone sees a new version. README.md says what that can still give away.
pub fn reply_depends_only_on_view_and_solvability(
  state: State,
  investor: Caller,
  command: Command,
) -> ProofOnly<Bool> fails nothing {
  claim result

  if investor.role is not :investor { return proof_only(true) }
  reply = reply_to(state, investor, command)
  view = state.view_for(investor) else {
    // Someone with no row learns only whether the round has started.
    is_early = state.round is none and command is not :act(:start(_, _))
    return proof_only(reply == :refused(if is_early { :not_started } else { :forbidden }))
  }

  is_unsolvable = reply is :refused(:oversubscribed)
  proof_only(
    is_foreseen(reply, view, investor, command)
      or (is_unsolvable and proposes_new_terms(view, command))
  )
}
