import test_tabs { css, open_tab }
import server/scenarios { anonymous }
import ./helpers { id_of, invited, named, office_with_editor, signed_in }
import ./main { at_once, play }
import ./offices
import ./people

with scenarios

test "an editor can't add, rename or remove an office, or choose its editors" {
  play(() => {
    ((ann, permits), (_, bo_id)) = (office_with_editor("Permits", "ann"), invited("bo"))
    renaming = Server.management.update(permits, Edit.of(named("Permits"), named("Visas")))
    removal = Seen.of(Removal { id: permits, name: named("Permits").name })
    expect ann.send(Server.management.add(named("Visas"))) fails e and e.kind is :forbidden
    expect ann.send(renaming) fails e and e.kind is :forbidden
    expect ann.send(Server.management.remove(removal)) fails e and e.kind is :forbidden
    expect ann.send(Server.management.add_editor(permits, bo_id)) fails e and e.kind is :forbidden
    expect ann.send(Server.management.remove_editor(permits, bo_id)) fails e
      and e.kind is :forbidden
  })
}

test "no two offices have the same name, in either language" {
  play(() => {
    coordinator = signed_in("coordinator")
    _ = coordinator.send(Server.management.add(named("Archive", "الأرشيف")))
    _ = coordinator.send(Server.management.add(named("Permits")))
    visas = coordinator.send(Server.management.add(named("Visas")))
    for taken in [named(" archive"), named("Records", "الأرشيف")] {
      renaming = Server.management.update(visas, Edit.of(named("Visas"), taken))
      expect coordinator.send(Server.management.add(taken)) fails e and e.kind is :invalid
      expect coordinator.send(renaming) fails e and e.message == "Another office has that name."
    }
  })
}

test "an office can't be given a name that visitors would see as another's" {
  play(() => {
    coordinator = signed_in("coordinator")
    _ = coordinator.send(Server.management.add(named("Legal Affairs", "الشؤون القانونية")))
    _ = coordinator.send(Server.management.add(named("", "الأرشيف")))
    twin = each(
      named("الأرشيف"),  // in the other language's field
      named("Legal  Affairs"),
      named("Law", "الشؤون القانونية\u{200f}"),  // with the direction mark that a paste can bring
    )

    expect coordinator.send(Server.management.add(twin)) fails e
      and e.message == "Another office has that name."
  })
}

test "an office can't be given a name that shows nothing in either language" {
  play(() => {
    coordinator = signed_in("coordinator")
    id = coordinator.send(Server.management.add(named("Permits")))
    unseen = named("\u{200e}", "\u{200f}")
    renaming = Server.management.update(id, Edit.of(named("Permits"), unseen))
    refusal = "Enter the office's name in at least one language."
    expect coordinator.send(Server.management.add(unseen)) fails e and e.message == refusal
    expect coordinator.send(renaming) fails e and e.message == refusal
  })
}

table Wording | text: Str {
  nothing     | ""
  legal       | "Legal Affairs"
  archive     | "قسم الأرشيف"
  records     | "قسم السجلات"
}

// Each is a way to type or paste a name that leaves it reading the same.
table Disguise   | from: Str | to: Str {
  capital        | "e"       | "E"
  second_space   | " "       | "  "
  no_break_space | " "       | "\u{a0}"
  direction_mark | " "       | "\u{200f} \u{200e}"
  soft_hyphen    | "ff"      | "f\u{ad}f"
  ligature       | "ff"      | "\u{fb00}"
  stretched      | "قس"      | "قـــس"
  initial_form   | "ق"       | "\u{fed7}"
}

data Typed { wording: Wording, disguises: List<Disguise> }

fn Typed.text(self) -> Text {
  var text = " {@wording.text}"
  for disguise in Disguise.all {
    if @disguises.has(disguise) { text = text.replace(disguise.from, disguise.to) }
  }

  text
}

data TypedName { english: Typed, arabic: Typed }
  where english.wording is not :nothing or arabic.wording is not :nothing

fn TypedName.profile(self) -> Profile { named(@english.text(), @arabic.text()) }

// What an English reader sees, and what an Arabic reader does.
fn TypedName.seen(self) -> (Wording, Wording) {
  match (@english.wording, @arabic.wording) {
    (:nothing, only) | (only, :nothing) => (only, only)
    (english, arabic) => (english, arabic)
  }
}

test "a name is refused just when some reader would see it as another office's" (
  listed: TypedName,
  new: TypedName,
) {
  var db = State {}
  db.offices.put("listed", Office { profile: listed.profile() })
  is_twin = new.seen().0 == listed.seen().0 or new.seen().1 == listed.seen().1
  expect (check_name(db, "new", new.profile().name) succeeds) == not is_twin
}

table Unseen     | text: Str {
  space          | " "
  no_break_space | "\u{a0}"
  left_to_right  | "\u{200e}"
  right_to_left  | "\u{200f}"
  arabic_mark    | "\u{61c}"
  isolate        | "\u{2067}\u{2069}"
  soft_hyphen    | "\u{ad}"
  hangul_filler  | "\u{3164}"
  braille_blank  | "\u{2800}"
  control        | "\u{1}\u{9f}"
}

type Padding = List<Unseen> where 1 <= it.size <= 4
data Padded { wording: Wording, padding: Padding }

fn Padded.text(self) -> Text {
  "\u{200f}{@wording.text}{@padding.map(it => it.text).join("")}"
}

test "a name is accepted just when it has some wording, which readers of both languages then see" (
  english: Padded,
  arabic: Padded,
) {
  name = Bilingual { english: english.text(), arabic: arabic.text() }
  has_wording = english.wording is not :nothing or arabic.wording is not :nothing
  expect (check_name(State {}, "new", name) succeeds) == has_wording
  for language in ["en", "ar"] {
    shown = name.in_language(language)
    expect Wording.all.any(it => it is not :nothing and shown.contains(it.text)) == has_wording
  }
}

test "of two offices that are added at once with the same name, one is refused" {
  play(() => {
    coordinator = signed_in("coordinator")
    attempts = [named("Permits"), named("permits")].map(it => Server.management.add(it))
    expect at_once(2, i => coordinator.post_call(attempts[i]).status()).sorted() == [200, 400]
    expect coordinator.send(Server.offices.list()).size == 1
  })
}

test "an office that has been renamed isn't removed from a page that's behind" {
  play(() => {
    coordinator = signed_in("coordinator")
    id = coordinator.send(Server.management.add(named("Permits")))
    _ = coordinator.send(Server.management.update(id, Edit.of(named("Permits"), named("Visas"))))
    removing = Server.management.remove(Seen.of(Removal { id, name: named("Permits").name }))
    expect coordinator.send(removing) fails e and e.code == "changed_elsewhere"
  })
}

test "the coordinator adds an office, staffs it, renames it and removes it" with test_tabs {
  play(() => {
    _ = invited("ann")
    tab = signed_in("coordinator").open_tab("/offices")
    tab.click("Add an office")
    tab.click("Add")
    expect tab.is_visible("Enter the office's name in at least one language.")
    tab.type("Name in English", "\u{200e}")
    tab.click("Add")
    expect tab.has_text(css("dialog"), "Enter the office's name in at least one language.")
    tab.type("Name in English", "Permits")
    tab.type("Location in English", "Building A")
    tab.click("Add")
    expect tab.texts(css("h1")) == ["Permits"] and tab.is_visible("Building A")
    address = tab.address()
    expect tab.is_visible("Change name or location")
    expect not open_tab(address).is_visible("Change name or location")

    tab.type("New editor", "ann (ann@example.com)")
    tab.click("Add editor")
    expect tab.texts(css(".editors li b")) == ["ann"]
    tab.click("People")
    expect tab.texts(css(".people a")) == ["Permits"]
    tab.click("Permits")
    tab.click("Remove ann")
    expect tab.count(css(".editors li")) == 0

    tab.click("Change name or location")
    tab.type("Name in English", "Visas")
    tab.click("Save")
    expect tab.texts(css("h1")) == ["Visas"]
    tab.click("Remove this office")
    tab.click("Remove it")
    expect tab.address() == "/offices" and anonymous().send(Server.offices.list()).is_empty()
    expect open_tab(address).is_visible("That office isn't in the directory.")
  })
}

test "someone whose invitation is withdrawn can't be made an editor" {
  play(() => {
    coordinator = signed_in("coordinator")
    coordinator.send(Server.people.invite("ann", "ann@example.com", :editor))
    (ann_id, id) =
      (id_of(coordinator, "ann"), coordinator.send(Server.management.add(named("Permits"))))
    coordinator.send(Server.management.add_editor(id, ann_id))
    coordinator.send(Server.people.withdraw(ann_id))
    expect coordinator.send(Server.management.add_editor(id, ann_id)) fails e
      and e.message == "That person has no account."
  })
}

test "withdrawing an invitation leaves an office's other editors as they were" {
  play(() => {
    ((ann, permits), coordinator) = (office_with_editor("Permits", "ann"), signed_in("coordinator"))
    coordinator.send(Server.people.invite("bo", "bo@example.com", :editor))
    bo_id = id_of(coordinator, "bo")
    coordinator.send(Server.management.add_editor(permits, bo_id))
    coordinator.send(Server.people.withdraw(bo_id))
    expect ann.send(Server.offices.one(permits)).may_edit_hours
  })
}
