// How a coordinator lists the offices and chooses their editors.
import calls { Edit, Seen }
import unicode
import server/backend { Staff, Tx }
import ../share/ministry { Period }
import ../share/profile { Bilingual, Profile }
import ./access
import ./state { Office, State }

// An office as the coordinator saw it when they chose to remove it.
pub data Removal { id: Text, name: Bilingual }

export mutation add(_: Staff, edit db: State, edit tx: Tx, profile: Profile) -> Text {
  claim if succeeds {
    db.offices.row(result) == Office { profile }
      and is_shown(profile.name)
      and is_free(db, result, profile.name)
  }

  id = tx.new_id()
  check_name(db, id, profile.name)
  db.offices.insert(id, Office { profile })
  id
}

export mutation update(_: Staff, edit db: State, id: Text, change: Edit<Profile>) -> Profile {
  claim if succeeds {
    (old db).offices.row(id) is some(was)
      and result == change.over(was.profile)
      and db.offices.row(id) == Office { ..was, profile: result }
      and db.offices.differs_only_at((old db).offices, id)
      and is_shown(result.name)
      and is_free(db, id, result.name)
  }

  saved = access.office(db, id)
  profile = change.over(saved.profile)
  check_name(db, id, profile.name)
  db.offices.put(id, Office { ..saved, profile })
  profile
}

export mutation remove(_: Staff, edit db: State, seen: Seen<Removal>) {
  // That office goes, and no other office or its hours.
  claim if succeeds {
    db.offices.row(seen.value.id) is none
      and db.offices.differs_only_at((old db).offices, seen.value.id)
      and db.hours.differs_only_at((old db).hours, seen.value.id)
  }

  // The ministry's closures stay in force for the rest.
  claim every key: Text {
    every other: Text {
      if other != seen.value.id { period_for(db, key, other) == period_for(old db, key, other) }
    }
  }

  id = seen.value.id
  saved = db.offices.get(id) else return
  seen.check_unchanged(Removal { id, name: saved.profile.name })
  db.offices.remove(id)
  db.hours.remove(id)
  for key in db.closures.all().keys() {
    _ = db.closures.update(key, closure => closure.exempt_ids.retain(other => other != id))
  }
}

export mutation add_editor(_: Staff, edit db: State, edit tx: Tx, id: Text, person_id: Text) {
  claim if succeeds {
    every office_id: Text {
      every person: Text {
        edits(db, person, office_id)
          == (edits(old db, person, office_id) or (person, office_id) == (person_id, id))
      }
    }
  }

  var office = access.office(db, id)
  if tx.members.get(person_id) is none { fail calls.not_found("That person has no account.") }
  if office.editor_ids.has(person_id) { return }
  office.editor_ids.push(person_id)
  db.offices.put(id, office)
}

export mutation remove_editor(_: Staff, edit db: State, id: Text, person_id: Text) {
  claim if succeeds {
    every office_id: Text {
      every person: Text {
        edits(db, person, office_id)
          == (edits(old db, person, office_id) and (person, office_id) != (person_id, id))
      }
    }
  }

  var office = access.office(db, id)
  office.editor_ids.retain(other => other != person_id)
  db.offices.put(id, office)
}

// When that closure of the ministry closes this office, unless it's exempt.
spec fn period_for(db: State, closure_id: Text, office_id: Text) -> Period? {
  closure = try db.closures.row(closure_id)
  if closure.exempt_ids.has(office_id) { none } else { closure.period }
}

spec fn edits(db: State, person_id: Text, office_id: Text) -> Bool {
  db.offices.row(office_id) is some(office) and office.editor_ids.has(person_id)
}

// Whether a reader of every language is shown something.
spec fn is_shown(name: Bilingual) -> Bool {
  every language: Text { not profile.shows_nothing(name.in_language(language)) }
}

spec fn is_free(db: State, id: Str, name: Bilingual) -> Bool {
  every other_id: Text {
    if other_id != id and db.offices.row(other_id) is some(other) {
      not clash(name, other.profile.name)
    }
  }
}

// Whether a reader of any language is shown names that are alike.
spec fn clash(name: Bilingual, other: Bilingual) -> Bool {
  any language: Text {
    are_alike(name.in_language(language), other.in_language(language))
  }
}

// Visitors choose offices by name, so they have to see one, and two that were the same would send
// them to the wrong office.
fn check_name(db: State, id: Str, name: Bilingual) {
  claim succeeds == (is_shown(name) and is_free(db, id, name))

  if profile.shows_nothing(name.english) and profile.shows_nothing(name.arabic) {
    fail calls.invalid("Enter the office's name in at least one language.")
  }

  for row in db.offices.all() {
    other = row.value().profile.name
    if row.key() != id
        and (are_alike(name.in_language("en"), other.in_language("en"))
          or are_alike(name.in_language("ar"), other.in_language("ar"))) {
      fail calls.invalid("Another office has that name.")
    }
  }
}

fn are_alike(name: Str, other: Str) -> Bool { as_read(name) == as_read(other) }

// The Arabic character that only stretches a word.
const tatweel = "\u{640}"

// A name without its case, its spacing or the shapes of its letters.
fn as_read(name: Str) -> Text {
  letters = unicode.nfkc(profile.visible(name)).replace(tatweel, "")
  unicode.name_key(unicode.words(letters).join(" "))
}
