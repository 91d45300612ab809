// Proves that the technicians' notes make no difference to anything that a teacher can ask for.
// Nothing calls this code. Add a case to `Query` for each new query that doesn't take `Staff`.
import server/backend { Now, User }
import server/private_rows { Private }
import ./account
import ./board
import ./history
import ./rooms
import ./state { Note, State }
import ./thread

pub type Query = me | overview | own_rooms | repairs | thread(id: Int, before: Int?)

type Reply =
  | me(account.Me)
  | overview(board.Board)
  | own_rooms(List<rooms.RoomCard>)
  | repairs(history.History)
  | thread(thread.Thread)

fn reply_to(query: Query, user: User, db: State, now: Now) -> Reply {
  match query {
    :me => :me(account.me(user, db))
    :overview => :overview(board.overview(user, db, now))
    :own_rooms => :own_rooms(rooms.mine(user, db, now))
    :repairs => :repairs(history.repairs(user, db))
    :thread(id, before) => :thread(thread.of(user, db, now, id, before))
  }
}

type Outcome<T, E> = replied(T) | refused(E)

fn outcome<T, E>(f: fn() -> T fails E) -> Outcome<T, E> {
  :replied(f() catch failure { return :refused(failure) })
}

// Writing, changing or removing a place's notes changes no reply, and no refusal.
pub fn notes_change_no_reply(
  edit db: State,
  query: Query,
  user: User,
  now: Now,
  place: Int,
  other_notes: Private<Note>?,
) -> ProofOnly<Bool> fails nothing {
  claim result

  before = outcome(() => reply_to(query, user, db, now))
  if other_notes is some(notes) { db.handbook.put(place, notes) } else { db.handbook.remove(place) }
  after = outcome(() => reply_to(query, user, db, now))
  proof_only(identical(before, after))
}
