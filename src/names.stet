// The names that people are shown by. Whoever has ever been let in or invited holds theirs, and
// nobody else who holds a name may take it. A stranger's counts for nothing until they're let in.
import calls
import unicode
import server/members { Member }
import server/rules
import ./roles { Role }
import ./state { State, UserName, database }

// Two names are the same if they differ only in case, in spacing or in characters that don't show.
// That goes for the names of devices and rooms too.
pub fn key(name: Str) -> Text {
  var visible = ""
  for c in name.chars {
    if not is_unseen(c) { visible.push_char(c) }
  }

  unicode.name_key(visible)
}

// Unicode doesn't count its controls, its annotation marks or Braille's blank as ignorable.
fn is_unseen(c: Char) -> Bool {
  c.is_space()
    or unicode.is_default_ignorable(c)
    or c is '\u{0}'..='\u{1f}' | '\u{7f}'..='\u{9f}' | '\u{fff9}'..='\u{fffb}' | '\u{2800}'
}

// A name only goes when an invitation is withdrawn, so whoever has signed in or posted has one.
pub fn of(db: State, user_id: Str) -> UserName {
  db.names.get(user_id) else panic("every account is given a name")
}

pub fn is_let_in_or_invited(member: Member) -> Bool {
  member.invited or member.role >= Role.teacher.rank()
}

// Whether anyone but this person holds the name.
pub fn is_taken(db: State, user_id: Str, name: Str) -> Bool {
  claim result == is_held_by_another(db, user_id, name)

  namesakes = db.names.all_with_key(it => it.key, key(name)).keys()
  namesakes.any(other => other != user_id and db.name_holders.has(other))
}

// For someone's own choice. A stranger is never refused, since that would tell them who is here.
pub fn choose(edit db: State, user_id: Str, name: UserName) {
  claim fails == ((old db).name_holders.row(user_id) is not none and clashes(old db, user_id, name))
  claim if succeeds { db.names.row(user_id) == name }

  if db.name_holders.has(user_id) { check_free(db, user_id, name) }
  db.names.put(user_id, name)
}

// For someone who is being invited.
pub fn reserve(edit db: State, user_id: Str, name: UserName) {
  claim fails == clashes(old db, user_id, name)

  check_free(db, user_id, name)
  hold(edit db, user_id, name)
}

// For someone who is being let in, perhaps not for the first time.
pub fn admit(edit db: State, user_id: Str) {
  if not db.name_holders.has(user_id) { hold_or_number(edit db, user_id, of(db, user_id)) }
}

// If the name is taken, they get it with the lowest free number.
pub fn hold_or_number(edit db: State, user_id: Str, wanted: UserName) {
  var name = copy wanted, number = 2
  while is_taken(db, user_id, name) {
    name = numbered(wanted, number)
    number += 1
  }

  hold(edit db, user_id, name)
}

// Data from before names were held has no holders. It doesn't say who was once let in and has lost
// their role, so those are known by having posted or chosen a room.
pub fn hold_in_older_data() {
  database.change(rules.no_caller(), (db, tx) => {
    if db.name_holders.size() > 0 { return }
    authors = Set.of(db.log.all().map(row => row.value().author_id))
    for member in tx.members.list().items {
      has_taken_part = authors.has(member.id) or db.own_rooms.count_under(member.id) > 0
      if is_let_in_or_invited(member) or has_taken_part { db.name_holders.put(member.id, ()) }
    }
  })
}

fn hold(edit db: State, user_id: Str, name: UserName) {
  db.names.put(user_id, name)
  db.name_holders.put(user_id, ())
}

// People may keep the name that they hold, even if it has been shared since before names were held.
fn check_free(db: State, user_id: Str, name: Str) {
  is_kept =
    db.name_holders.has(user_id) and db.names.get(user_id) is some(own) and key(own) == key(name)
  if not is_kept and is_taken(db, user_id, name) { fail calls.invalid("That name is taken.") }
}

const longest = 100  // in characters, as in UserName

fn numbered(name: Str, number: Int) -> UserName {
  suffix = " {number}"
  start = unicode.trim(name).first_chars(longest - suffix.size)
  UserName("{unicode.trim(start)}{suffix}")
}

spec fn holds(db: State, user_id: Str, name: Str) -> Bool {
  db.name_holders.row(user_id) is not none
    and db.names.row(user_id) is some(own)
    and key(own) == key(name)
}

spec fn is_held_by_another(db: State, user_id: Str, name: Str) -> Bool {
  any other: Text { other != user_id and holds(db, other, name) }
}

spec fn clashes(db: State, user_id: Str, name: Str) -> Bool {
  is_held_by_another(db, user_id, name) and not holds(db, user_id, name)
}
