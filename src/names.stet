// The club tells people apart by their names, so no two accounts may come to have the same one.
import error
import unicode
import ./state { State, UserName }

// Two names are the same if they have the same key. That's if they differ only in case, in spaces
// at the ends, or in how many spaces stand together.
pub fn key_of(name: Str) -> Text { unicode.name_key(unicode.words(name).join(" ")) }

// Refuses a name that another account has. Someone may change the case or spacing of their own,
// even if they share it.
pub fn give(edit db: State, id: Str, name: UserName) {
  is_own = db.names.get(id) is some(own) and key_of(own) == key_of(name)
  if not is_own and is_held(db, name) {
    fail error.with_field(error.bad_request("Someone in the club already has that name."), "name")
  }

  db.names.put(id, name)
}

// The first of "Admin", "Admin 2", "Admin 3" and so on that nobody has.
pub fn free_for_admin(db: State) -> UserName {
  claim not is_held(db, result)

  var name: UserName = "Admin", number = 1
  while is_held(db, name) {
    number += 1
    name = UserName.of("Admin {number}") else panic("it's short")
  }

  name
}

fn is_held(db: State, name: Str) -> Bool { db.names.count_by(it => it.name_key, key_of(name)) > 0 }
