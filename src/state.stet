// What the server saves, and the rules that it follows. Rows are held in memory, and each change is
// synced to a log on disk before the reply is sent.
import unicode
import server/members
import server/saved_state
import server/store
import ./roles { Role }
import ./tree

// A form shows the message that follows each `where`.
pub type UserName = Text
  where not it.is_blank() and it.char_count() <= 100, "Enter a name of up to 100 characters."

pub type PlaceName = Text
  where not it.is_blank() and it.char_count() <= 40, "Enter a name of up to 40 characters."

pub type Location = Text where it.char_count() <= 80, "Keep the location to 80 characters."

pub type PlaceKind = device | room

// A point in the network's tree. `parent` is the device that it hangs from. A place that's removed
// keeps its row, since the history refers to it.
pub data Place {
  kind: PlaceKind,
  name: PlaceName,
  location: Location = "",
  parent: Int?,
  is_removed: Bool = false,
}

pub data PlaceIndexes { name: store.Index<Text>, parent: store.Index<Int> }

pub PlaceIndexes is store.Indexes<Int, Place> {
  fn add_keys(edit self, _id: Int, place: Place) {
    if place.is_removed { return }
    @name.add_unique(unicode.name_key(place.name))
    if place.parent is some(parent) { @parent.add(parent) }
  }
}

pub type State {
  // By user id. Show these to others, and not email addresses.
  pub names: store.Table<Text, UserName> = store.Table(),
  // by id, from 1
  pub places: store.Table<Int, Place, store.InMemory, PlaceIndexes> = store.Table(),
}

pub State is store.Tables

pub const database = saved_state.Database<State>.new()

// Users sign in with an email address that they've shown is theirs. Their session is in a cookie.
pub const store_options: saved_state.Options = saved_state.Options {
  members: members.Options {
    token_transport: :cookie,
    names: :confirmed_emails,
    // So that an admin who leaves can be removed by another. Any admin can then demote or disable
    // the rest, so say that in your README.
    top_role: Role.admin.rank(),
  },
}

pub State is saved_state.Stored {
  keeps_members = true
  keeps_jobs = true
  staff_role = Role.technician.rank()  // The lowest rank for an export that takes `Staff`.

  // This runs after every change, whichever mutation, job or sign-up made it. If a rule is broken,
  // nothing is saved. state.tests breaks each one on purpose.
  fn rules(before: State, after: State, edit tx: saved_state.Tx) {
    State { names, places } = after

    only_own_name = names.all_changes(before.names, (member_id, _, _) => member_id == tx.user_id)
    tx.guard_rule(
      "only staff can set someone else's name",
      only_own_name or tx.role >= Role.technician.rank(),
    )

    places_by_staff =
      places.all_changes(before.places, (_, _, _) => tx.role >= Role.technician.rank())
    kept_places_by_staff =
      tx.keeps_rule("only a technician can change the network", places_by_staff)
    proved require kept_places_by_staff
  }

  fn invariants(before: State, after: State, edit checks: saved_state.Checks) {
    checks.guard_rule("the network is a tree", tree.stays_a_tree(before, after))
  }
}
