// Proves that a lead makes no difference to what these queries tell another field worker, whether
// they answer or refuse. Nothing calls this. Add a function for each new query about reports.
import server/backend { Now, User }
import ./access
import ./board
import ./change_notices
import ./link_notices
import ./own_reports
import ./reopenings
import ./roles
import ./rumors
import ./search
import ./state { State }
import ./trail

type Reply<T, E> = sent(T) | refused(E)

fn reply<T: Owned, E>(db: State, ask: fn(State) -> T fails E) -> Reply<T, E> {
  :sent(ask(db) catch refusal { return :refused(refusal) })
}

// This doesn't ask access.stet, so as not to share its mistakes.
fn may_see(db: State, user: User, key: (Text, Int)) -> Bool {
  user.role >= roles.rank(:coordinator) or db.leads.get(key)?.owner == user.id
}

// Asks with the lead, and then without it.
inline fn is_hidden<T: Owned, E>(
  edit db: State,
  user: User,
  key: (Text, Int),
  ask: fn(State) -> T fails E,
) -> ProofOnly<Bool> {
  if may_see(db, user, key) { return proof_only(true) }
  with_lead = reply(db, ask)
  db.leads.remove(key)
  without_lead = reply(db, ask)
  proof_only(identical(with_lead, without_lead))
}

pub fn board_hides_lead(edit db: State, user: User, now: Now, key: (Text, Int)) -> ProofOnly<Bool>
    fails nothing {
  claim result

  is_hidden(edit db, user, key, it => board.list(user, it, now))
}

pub fn dated_board_hides_lead(
  edit db: State,
  user: User,
  now: Now,
  key: (Text, Int),
) -> ProofOnly<Bool> fails nothing {
  claim result

  is_hidden(edit db, user, key, it => board.dated(user, it, now))
}

pub fn trail_hides_lead(
  edit db: State,
  user: User,
  now: Now,
  place_id: Text,
  key: (Text, Int),
) -> ProofOnly<Bool> fails nothing {
  claim result

  if may_see(db, user, key) { return proof_only(true) }
  numbers = access.reports(db, user, place_id).keys()
  leads_before = access.leads(db, user, place_id, numbers)
  with_lead = reply(db, it => trail.of_place(user, it, now, place_id))
  db.leads.remove(key)
  leads_after = access.leads(db, user, place_id, numbers)
  prove identical(leads_before, leads_after)  // That's all that the trail reads of this table.
  without_lead = reply(db, it => trail.of_place(user, it, now, place_id))
  proof_only(identical(with_lead, without_lead))
}

pub fn own_reports_hide_lead(edit db: State, user: User, key: (Text, Int)) -> ProofOnly<Bool>
    fails nothing {
  claim result

  is_hidden(edit db, user, key, it => own_reports.list(user, it))
}

pub fn corrections_hide_lead(edit db: State, user: User, key: (Text, Int)) -> ProofOnly<Bool>
    fails nothing {
  claim result

  is_hidden(edit db, user, key, it => own_reports.corrections(user, it))
}

pub fn link_notices_hide_lead(edit db: State, user: User, key: (Text, Int)) -> ProofOnly<Bool>
    fails nothing {
  claim result

  is_hidden(edit db, user, key, it => link_notices.list(user, it))
}

pub fn change_notices_hide_lead(
  edit db: State,
  user: User,
  now: Now,
  key: (Text, Int),
) -> ProofOnly<Bool> fails nothing {
  claim result

  is_hidden(edit db, user, key, it => change_notices.list(user, it, now))
}

pub fn reopenings_hide_lead(
  edit db: State,
  user: User,
  now: Now,
  key: (Text, Int),
) -> ProofOnly<Bool> fails nothing {
  claim result

  is_hidden(edit db, user, key, it => reopenings.undone(user, it, now))
}

pub fn rumors_hide_lead(edit db: State, user: User, now: Now, key: (Text, Int)) -> ProofOnly<Bool>
    fails nothing {
  claim result

  is_hidden(edit db, user, key, it => rumors.untraced(user, it, now))
}

pub fn search_hides_lead(
  edit db: State,
  user: User,
  now: Now,
  typed: Text,
  key: (Text, Int),
) -> ProofOnly<Bool> fails nothing {
  claim result

  if may_see(db, user, key) { return proof_only(true) }
  leads_before = access.all_leads(db, user)
  with_lead = reply(db, it => search.find_reports(user, it, now, typed))
  db.leads.remove(key)
  leads_after = access.all_leads(db, user)
  prove identical(leads_before, leads_after)  // That's all that a search reads of this table.
  without_lead = reply(db, it => search.find_reports(user, it, now, typed))
  proof_only(identical(with_lead, without_lead))
}
