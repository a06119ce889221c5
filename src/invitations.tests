// An invitation only lasts while whoever sent it is a curator.
import calls { CallError }
import server/scenarios { TestClient, anonymous, checkpoint, kill, start }
import ./account { mailed_code, signed_in }
import ./main { play }
import ./people { id_of, invited }
import ./reset
import ./roles { Role }

with scenarios

// Returns the code in the link that they're mailed.
fn invite(sender: TestClient, name: Str, role: Role) -> Text {
  since = checkpoint()
  sender.send(Server.people.invite(name, "{name.lower_ascii()}@example.com", role))
  mailed_code(name, since)
}

// Returns false if the link is refused.
fn accept(code: Str) -> Bool {
  anonymous().send(Server.reset.set_password(code, "a-password")) catch CallError(e) {
    expect e.code == "bad-link"
    return false
  }

  true
}

fn names(curator: TestClient) -> List<Text> {
  curator.send(Server.people.list()).map(it => it.name).sorted()
}

type Removal = disabled | demoted

fn remove(curator: TestClient, id: Str, how: Removal) {
  match how {
    :disabled => curator.send(Server.people.set_disabled(id, true))
    :demoted => curator.send(Server.people.set_role(id, :guide))
  }
}

fn restore(curator: TestClient, id: Str) {
  curator.send(Server.people.set_disabled(id, false))
  curator.send(Server.people.set_role(id, :curator))
}

test "removing a curator withdraws just their unaccepted invitations, and for good" {
  play(() => {
    ((ann, ann_id), owner) = (invited("Ann", :curator), signed_in("curator"))
    expect accept(invite(ann, "Dev", :guide))
    (bo, cy) = (invite(ann, "Bo", :curator), invite(ann, "Cy", :guide))
    esha = invite(owner, "Esha", :guide)
    kill()
    start([])

    remove(owner, ann_id, each(Removal.all))
    expect not accept(bo) and not accept(cy)
    expect names(owner) == ["Ann", "Curator", "Dev", "Esha"]
    expect signed_in("dev").send(Server.account.me()).name == "Dev"
    expect accept(esha)

    restore(owner, ann_id)
    expect not accept(bo)
    expect accept(invite(owner, "Bo", :curator))
  })
}

test "an invitation belongs to whoever sent it last" {
  play(() => {
    ((ann, ann_id), owner) = (invited("Ann", :curator), signed_in("curator"))
    role = each(Role.all)
    (_, bo) = (invite(ann, "Bo", role), invite(owner, "Bo", role))
    cy_links = [invite(owner, "Cy", role), invite(ann, "Cy", role)]
    remove(owner, ann_id, :disabled)
    expect accept(bo)
    for code in cy_links { expect not accept(code) }
  })
}
