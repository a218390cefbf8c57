import calls
import test_tabs { open_tab }
import server/scenarios { TestClient, anonymous, checkpoint, kill, start, wait }
import ./helpers { id_of, invited, mailed_code, named, signed_in }
import ./main { at_once, play }
import ./management
import ./people
import ./reset
import ./roles { Role }

test "a coordinator invites another, demotes them, and disables them" with scenarios, test_tabs {
  play(() => {
    (office, since) = (signed_in("coordinator").open_tab("/account"), checkpoint())
    office.click("People")
    office.type("Their name", "ann")
    office.type("Their email", "ann@example.com")
    office.type("Their role", "coordinator")
    office.click("Invite")
    anonymous().send(Server.reset.set_password(mailed_code("ann", since), "a-password"))

    ann = signed_in("ann")
    expect ann.send(Server.people.list()).size == 2
    office.click("Make ann@example.com an editor")
    expect ann.send(Server.people.list()) fails e and e.kind is :forbidden
    office.click("Disable ann@example.com")
    expect ann.send(Server.people.list()) fails e and e.kind is :signed_out
  })
}

test "an editor can't invite anyone, give a role or disable an account" with scenarios {
  play(() => {
    ((ann, ann_id), (_, bo_id)) = (invited("ann"), invited("bo"))
    inviting = Server.people.invite("cy", "cy@example.com", :editor)
    expect ann.send(inviting) fails e and e.kind is :forbidden
    expect ann.send(Server.people.set_role(ann_id, :coordinator)) fails e and e.kind is :forbidden
    expect ann.send(Server.people.set_disabled(bo_id, true)) fails e and e.kind is :forbidden
  })
}

test "a coordinator can disable another, even the first, but not themselves" with scenarios {
  play(() => {
    ((ann, ann_id), first) = (invited("ann", :coordinator), signed_in("coordinator"))
    ann.send(Server.people.set_disabled(id_of(ann, "coordinator"), true))
    expect first.send(Server.people.list()) fails e and e.kind is :signed_out
    expect ann.send(Server.people.set_disabled(ann_id, true)) fails e and e.kind is :forbidden
  })
}

test "two coordinators who demote or disable each other at once leave one" with scenarios {
  play(() => {
    ((ann, ann_id), first) = (invited("ann", :coordinator), signed_in("coordinator"))
    is_disabling = each(true, false)
    attempts = [id_of(ann, "coordinator"), ann_id].map(id => {
      if is_disabling {
        Server.people.set_disabled(id, true)
      } else {
        Server.people.set_role(id, :editor)
      }
    })

    callers = [ann, first]
    statuses = at_once(2, i => callers[i].post_call(attempts[i]).status())
    expect statuses.count(status => status == 200) == 1
    for i, caller in callers {
      expect (caller.send(Server.people.list()) succeeds) == (statuses[i] == 200)
    }
  })
}

test "nobody gets an account without an invitation, or keeps one that was withdrawn"
    with scenarios {
  play(() => {
    (coordinator, since) = (signed_in("coordinator"), checkpoint())
    coordinator.send(Server.people.invite("ann", "ann@example.com", :editor))
    code = mailed_code("ann", since)
    coordinator.send(Server.people.withdraw(id_of(coordinator, "ann")))
    expect anonymous().send(Server.reset.set_password(code, "a-password")) fails _

    anonymous().send(Server.reset.send_link("bo@example.com"))
    wait(1m)
    expect since.outgoing_calls("MAIL bo@example.com").is_empty()
    expect coordinator.send(Server.people.list()).map(it => copy it.email)
      == ["coordinator@example.com"]
  })
}

test "inviting someone who has an account doesn't change their role or name" with scenarios {
  play(() => {
    (coordinator, _) = (signed_in("coordinator"), invited("ann"))
    everyone = coordinator.send(Server.people.list())
    (email, role) =
      each(("ann@example.com", Role.coordinator), ("coordinator@example.com", Role.editor))
    expect coordinator.send(Server.people.invite("Other", email, role)) fails _
    expect coordinator.send(Server.people.list()) == everyone
  })
}

test "nobody is invited under a name that shows nothing" with scenarios {
  play(() => {
    inviting = Server.people.invite("\u{200f}", "ann@example.com", :editor)
    expect signed_in("coordinator").send(inviting) fails e and e.field == "name"
  })
}

// Returns the code in the mail that this sends.
fn send_invitation(sender: TestClient, name: Str, role: Role) -> Text {
  since = checkpoint()
  sender.send(Server.people.invite(name, "{name}@example.com", role))
  mailed_code(name, since)
}

fn can_join(code: Str) -> Bool {
  anonymous().send(Server.reset.set_password(code, "a-password")) succeeds
}

fn names_listed(staff: TestClient) -> List<Text> {
  staff.send(Server.people.list()).map(it => copy it.name).sorted()
}

test "disabling or demoting a coordinator withdraws the invitations that are still theirs"
    with scenarios {
  play(() => {
    (first, (second, second_id)) = (signed_in("coordinator"), invited("second", :coordinator))
    role = each(Role.editor, Role.coordinator)
    codes = ["ann", "bo", "cy"].map(name => send_invitation(second, name, role))
    expect can_join(codes[0])
    sent_again = send_invitation(first, "bo", role)
    if each(true, false) {
      first.send(Server.people.set_disabled(second_id, true))
      first.send(Server.people.set_disabled(second_id, false))
    } else {
      first.send(Server.people.set_role(second_id, :editor))
      first.send(Server.people.set_role(second_id, :coordinator))
    }

    expect not can_join(codes[2]) and can_join(sent_again)
    expect signed_in("ann").send(Server.account.me())?.name == "ann"
    expect names_listed(first) == ["Coordinator", "ann", "bo", "second"]
  })
}

test "someone whose sender is removed leaves their offices, and can't ask for another link"
    with scenarios {
  play(() => {
    (first, (second, second_id)) = (signed_in("coordinator"), invited("second", :coordinator))
    _ = send_invitation(second, "ann", :editor)
    (ann_id, permits) = (id_of(first, "ann"), first.send(Server.management.add(named("Permits"))))
    first.send(Server.management.add_editor(permits, ann_id))
    expect scenarios.stored_rows("offices")[0].value.contains(ann_id)
    if each(true, false) { first.send(Server.people.set_disabled(ann_id, true)) }
    first.send(removal_of(second_id))
    expect not scenarios.stored_rows("offices")[0].value.contains(ann_id)

    wait(11m)
    since = checkpoint()
    anonymous().send(Server.reset.send_link("ann@example.com"))
    wait(1m)
    expect since.outgoing_calls("MAIL ann@example.com").is_empty()
    expect can_join(send_invitation(first, "ann", :editor))
  })
}

type Sender = second | third
type Guest = ann | bo

// The first coordinator makes each of these moves, apart from inviting and joining.
type Move =
  | invite(Sender, Guest, Role)
  | join(Guest)
  | set_disabled(Sender, Bool)
  | set_role(Sender, Role)
  | withdraw(Guest)
  | restart

type Moves = List<Move> where 4 <= it.size <= 10

// `sender` is none unless the link should work.
data Link { guest: Guest, code: Text, sender: Sender? }

test "a link works just while it's the latest, and its sender has stayed a coordinator" (
  moves: Moves,
) with scenarios {
  set_time_limit(2m)
  play(() => {
    first = signed_in("coordinator")
    ids = Sender.all.map(sender => invited(sender.name, :coordinator).1)
    var links = List<Link>(), joined = List<Guest>()
    var is_disabled = [false, false], is_editor = [false, false]
    opening: List<Move> = [:invite(:second, :ann, :coordinator), :invite(:third, :bo, :editor)]
    for move in opening + moves + Guest.all.map(guest => Move.join(guest)) {
      match move {
        :invite(sender, guest, role) => {
          if is_disabled[Int(sender)] or is_editor[Int(sender)] or joined.has(guest) { continue }
          code = send_invitation(signed_in(sender.name), guest.name, role)
          end_links(edit links, link => link.guest == guest)
          links.push(Link { guest, code, sender })
        }
        :join(guest) => {
          for link in links.filter(it => it.guest == guest) {
            expect can_join(link.code) == (link.sender is not none)
            if link.sender is not none { joined.push(guest) }
          }

          end_links(edit links, link => link.guest == guest)
        }
        :set_disabled(sender, is_on) => {
          first.send(Server.people.set_disabled(ids[Int(sender)], is_on))
          is_disabled[Int(sender)] = is_on
          if is_on { end_links(edit links, link => link.sender == sender) }
        }
        :set_role(sender, role) => {
          first.send(Server.people.set_role(ids[Int(sender)], role))
          is_editor[Int(sender)] = role is :editor
          if role is :editor { end_links(edit links, link => link.sender == sender) }
        }
        :withdraw(guest) => {
          if not links.any(it => it.guest == guest and it.sender is not none) { continue }
          first.send(Server.people.withdraw(id_of(first, guest.name)))
          end_links(edit links, link => link.guest == guest)
        }
        :restart => {
          kill()
          start([])
        }
      }

      waiting = links.filter(it => it.sender is not none).map(it => it.guest)
      guests = (joined + waiting).map(guest => Text(guest.name))
      expect names_listed(first) == (guests + ["Coordinator", "second", "third"]).sorted()
    }
  })
}

fn end_links(edit links: List<Link>, is_ended: fn(Link) -> Bool) {
  for edit link in links {
    if is_ended(link) { link.sender = none }
  }
}

test "an invitation that's sent as its sender is removed doesn't outlast them" with scenarios {
  play(() => {
    (first, (second, second_id)) = (signed_in("coordinator"), invited("second", :coordinator))
    inviting = Server.people.invite("ann", "ann@example.com", :coordinator)
    removing = removal_of(second_id)
    statuses = at_once(2, i => {
      if i == 0 { first.post_call(removing).status() } else { second.post_call(inviting).status() }
    })

    expect statuses[0] == 200 and names_listed(first) == ["Coordinator", "second"]
  })
}

test "someone who joins as their sender is removed either has an account or is refused"
    with scenarios {
  play(() => {
    (first, (second, second_id)) = (signed_in("coordinator"), invited("second", :coordinator))
    joining = Server.reset.set_password(send_invitation(second, "ann", :editor), "a-password")
    removing = removal_of(second_id)
    statuses = at_once(2, i => {
      if i == 0 {
        first.post_call(removing).status()
      } else {
        anonymous().post_call(joining).status()
      }
    })

    expect statuses[0] == 200 and names_listed(first).has("ann") == (statuses[1] == 200)
    expect not first.send(Server.people.list()).any(it => it.is_invited)
  })
}

fn removal_of(id: Str) -> calls.ExportCall<()> {
  if each(true, false) {
    Server.people.set_disabled(id, true)
  } else {
    Server.people.set_role(id, :editor)
  }
}
