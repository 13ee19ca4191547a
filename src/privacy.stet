// Proves that what's hidden from a member makes no difference to what they're sent, by making the
// same call in two states. Nothing calls this code.
//
// It covers the queries that members may use and that read the saved rows, so add any new one here.
// `permits.mine` has claims of its own, and so does `statements.mine` for someone who isn't on the
// roll.
import time { Date }
import server/backend { User }
import ../share/advance { Advance, AdvanceRate }
import ../share/calendar { Period }
import ./access
import ./account
import ./closures
import ./entitlement { is_linked }
import ./relief { Share }
import ./state { State }
import ./statements
import ./statements { own_statement }
import ./stretches

// A refusal could give a secret away too, so those are compared as well.
type Outcome<T, E> = replied(T) | refused(E)

fn outcome<T, E>(ask: fn() -> T fails E) -> Outcome<T, E> {
  :replied(ask() catch failure { return :refused(failure) })
}

// The river, its closures and a member's own name tell them nothing of the roll, the permits, the
// seasons, the rice or the record.
pub fn shared_replies_hide_the_rest(one: State, other: State, user: User) -> ProofOnly<Bool>
    fails nothing {
  proved require identical(one.stretches, other.stretches), identical(one.closures, other.closures)
  proved require one.names.row(user.id) == other.names.row(user.id)
  claim result

  rivers = (
    outcome(() => stretches.whole_river(user, one)),
    outcome(() => stretches.whole_river(user, other)),
  )
  notices = (outcome(() => closures.list(user, one)), outcome(() => closures.list(user, other)))
  names = (outcome(() => account.my_name(user, one)), outcome(() => account.my_name(user, other)))
  proof_only(
    identical(rivers.0, rivers.1)
      and identical(notices.0, notices.1)
      and identical(names.0, names.1)
  )
}

// What a fisher may know of a season. It leaves out the stock, and everyone else's rice.
data SeasonSeen {
  id: Text,
  name: Text?,
  days: Period?,
  advance_rate: AdvanceRate?,
  is_final: Bool,
  share: Share?,
  advances: List<Advance>,
  collected_on: Date?,
}

fn seasons_seen(db: State, user: User, fisher_id: Text) -> List<SeasonSeen> {
  db.season_ids().map(id => SeasonSeen {
    id,
    name: db.seasons.get(id)?.name,
    days: db.seasons.get(id)?.days,
    advance_rate: db.seasons.get(id)?.advance_rate,
    is_final: db.settlements.has(id),
    share: access.own_share(db, user, id),
    advances: access.own_advances(db, user, id),
    collected_on: db.collections.get((id, fisher_id))?.day,
  })
}

// A fisher's statements tell them nothing of the stock, the roll, or another's permits, rice,
// advances or collection, beyond what their own share and balance do.
pub fn statements_hide_the_rest(
  one: State,
  other: State,
  user: User,
  fisher_id: Text,
) -> ProofOnly<Bool> fails nothing {
  proved require is_linked(one, user.id, fisher_id), is_linked(other, user.id, fisher_id)
  claim result

  seen = seasons_seen(one, user, fisher_id)
  if seen != seasons_seen(other, user, fisher_id) { return proof_only(true) }

  ids = one.season_ids()
  prove identical(ids, other.season_ids())

  prove every i, id in ids {
    identical(seen[i].share, access.own_share(one, user, id))
      and identical(seen[i].share, access.own_share(other, user, id))
  }

  prove every i, id in ids {
    identical(seen[i].advances, access.own_advances(one, user, id))
      and identical(seen[i].advances, access.own_advances(other, user, id))
  }

  prove every id in ids {
    identical(own_statement(one, user, id, fisher_id), own_statement(other, user, id, fisher_id))
  }

  ones = ids.map(id => own_statement(one, user, id, fisher_id))
  others = ids.map(id => own_statement(other, user, id, fisher_id))
  prove identical(ones, others)

  replies = (outcome(() => statements.mine(user, one)), outcome(() => statements.mine(user, other)))
  proof_only(identical(replies.0, replies.1))
}
