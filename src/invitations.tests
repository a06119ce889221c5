// An invitation only lasts while whoever sent it is a curator.
import calls { CallError }
import random
import tasks
import test_tabs { css }
import server/scenarios { TestClient, anonymous, checkpoint, kill, start }
import ./account { mailed_code, signed_in }
import ./main { play }
import ./people { id_of, invited }
import ./reset
import ./roles { Role }

with scenarios

// Returns the code in the link that they're mailed.
fn invite(sender: TestClient, name: Str, role: Role) -> Text {
  since = checkpoint()
  sender.send(Server.people.invite(name, "{name.lower_ascii()}@example.com", role))
  mailed_code(name, since)
}

// Returns false if the link is refused.
fn accept(code: Str) -> Bool {
  anonymous().send(Server.reset.set_password(code, "a-password")) catch CallError(e) {
    expect e.code == "bad-link"
    return false
  }

  true
}

fn names(curator: TestClient) -> List<Text> {
  curator.send(Server.people.list()).map(it => it.name).sorted()
}

type Removal = disabled | demoted

fn remove(curator: TestClient, id: Str, how: Removal) {
  match how {
    :disabled => curator.send(Server.people.set_disabled(id, true))
    :demoted => curator.send(Server.people.set_role(id, :guide))
  }
}

fn restore(curator: TestClient, id: Str) {
  curator.send(Server.people.set_disabled(id, false))
  curator.send(Server.people.set_role(id, :curator))
}

test "removing a curator withdraws just their unaccepted invitations, and for good" {
  play(() => {
    ((ann, ann_id), owner) = (invited("Ann", :curator), signed_in("curator"))
    expect accept(invite(ann, "Dev", :guide))
    (bo, cy) = (invite(ann, "Bo", :curator), invite(ann, "Cy", :guide))
    esha = invite(owner, "Esha", :guide)
    kill()
    start([])

    remove(owner, ann_id, each(Removal.all))
    expect not accept(bo) and not accept(cy)
    expect names(owner) == ["Ann", "Curator", "Dev", "Esha"]
    expect signed_in("dev").send(Server.account.me()).name == "Dev"
    expect accept(esha)

    restore(owner, ann_id)
    expect not accept(bo)
    expect accept(invite(owner, "Bo", :curator))
  })
}

test "an invitation belongs to whoever sent it last" {
  play(() => {
    ((ann, ann_id), owner) = (invited("Ann", :curator), signed_in("curator"))
    role = each(Role.all)
    (_, bo) = (invite(ann, "Bo", role), invite(owner, "Bo", role))
    cy_links = [invite(owner, "Cy", role), invite(ann, "Cy", role)]
    remove(owner, ann_id, :disabled)
    expect accept(bo)
    for code in cy_links { expect not accept(code) }
  })
}

test "People says who sent each invitation last, until it's accepted or withdrawn" with test_tabs {
  play(() => {
    ((ann, _), owner) = (invited("Ann", :curator), signed_in("curator"))
    expect accept(invite(ann, "Dev", :guide))
    _ = (invite(ann, "Bo", :curator), invite(owner, "Cy", :guide), invite(ann, "Cy", :guide))
    _ = invite(owner, "Esha", :guide)

    tab = owner.open_tab("/crew/people")
    expect tab.texts(css("main li small")) == [
      "curator",
      "curator",
      "guide",
      "curator, invited by Ann (ann@example.com)",
      "guide, invited by Ann (ann@example.com)",
      "guide, invited by Curator (curator@example.com)",
    ]
    tab.click(each("Disable ann@example.com", "Make ann@example.com guide"))
    expect tab.count(css("main li")) == 4
    expect tab.count(css("main li", showing: "invited by")) == 1
    expect tab.is_visible("Delete esha@example.com")
  })
}

test "a phone has room to say who sent an invitation" with test_tabs {
  play(() => {
    owner = signed_in("curator")
    _ = invite(owner, "Bo", :curator)
    tab = owner.open_tab("/crew/people")
    tab.resize(390, 700)
    expect not tab.overflows_horizontally(css("small", showing: "invited by"))
  })
}

test "a curator who's refused their own removal keeps their invitations" {
  play(() => {
    (ann, ann_id) = invited("Ann", :curator)
    bo = invite(ann, "Bo", :guide)
    expect remove(ann, ann_id, each(Removal.all)) fails CallError(e) and e.kind is :forbidden
    expect accept(bo)
  })
}

test "a curator can't slip an invitation in as they're removed" {
  play(() => {
    ((ann, ann_id), owner) = (invited("Ann", :curator), signed_in("curator"))
    how = each(Removal.all)
    simulate(only: [], () => {
      _ = tasks.map_index(2, i => {
        inviting = Server.people.invite("Bo", "bo@example.com", :curator)
        if i == 0 { remove(owner, ann_id, how) } else { _ = ann.post_call(inviting) }
      })

      expect names(owner) == ["Ann", "Curator"]
    })
  })
}

test "an invitation that's accepted as its sender is removed leaves a whole account, or none" {
  play(() => {
    ((ann, ann_id), owner) = (invited("Ann", :curator), signed_in("curator"))
    bo = invite(ann, "Bo", :guide)
    simulate(only: [], () => {
      outcomes = tasks.map_index(2, i => {
        if i == 0 { return accept(bo) }
        remove(owner, ann_id, :disabled)
        true
      })

      expect names(owner) == if outcomes[0] { ["Ann", "Bo", "Curator"] } else { ["Ann", "Curator"] }
    })
  })
}

// ## A plain model

data Account {
  role: Role,
  is_disabled: Bool = false,
  sender: Text? = none,  // This is none once they've accepted.
  link: Text = "",
  link_works: Bool = true,  // Disabling an invitee ends their link, even if they're enabled again.
}

fn Account.is_in_charge(self) -> Bool { @role is :curator and not @is_disabled and @sender is none }

type Step = invite(Role) | accept | withdraw | remove(Removal) | restore

// Returns the steps that make sense for someone's account, with the likelier ones repeated.
fn steps_for(account: Account?) -> List<Step> {
  inviting = Role.all.map(it => Step.invite(it))
  known = account else return inviting
  changes: List<Step> = [:remove(:disabled), :remove(:demoted), :restore]
  if known.sender is none { return changes + [:restore] }
  if known.is_disabled { return changes + [:withdraw] }
  changes + inviting + inviting + [:accept, :withdraw]
}

fn take_step(edit accounts: Map<Text, Account>, actor: Str, name: Str, step: Step) {
  curator = signed_in(actor)
  match step {
    :invite(role) => accounts[name] = Account {
      role,
      sender: Text(actor),
      link: invite(curator, name, role),
    }
    :accept => {
      expect accept(accounts[name].link) == accounts[name].link_works
      if accounts[name].link_works { accounts[name].sender = none }
    }
    :withdraw => {
      curator.send(Server.people.withdraw(id_of(curator, name)))
      _ = accounts.swap_remove(name)
    }
    :remove(how) => {
      remove(curator, id_of(curator, name), how)
      accounts[name] = match how {
        :disabled => Account { ..accounts[name], is_disabled: true, link_works: false }
        :demoted => Account { ..accounts[name], role: :guide }
      }
    }
    :restore => {
      restore(curator, id_of(curator, name))
      accounts[name] = Account { ..accounts[name], role: :curator, is_disabled: false }
    }
  }
}

test "whatever the curators do, an invitation lasts just while its sender is one" (seed: u32) {
  set_time_limit(5m)
  play(() => {
    var dice = random.new(seed), accounts = Map<Text, Account>()
    for name in ["ann", "bo"] { _ = invited(name, :curator) }
    for name in ["curator", "ann", "bo"] { accounts[name] = Account { role: :curator } }

    for _ in 0..30 {
      in_charge = accounts.keys().filter(it => accounts[it].is_in_charge())
      actor = in_charge[dice.below(in_charge.size)]
      others = ["curator", "ann", "bo", "cy", "dev", "esha"].filter(it => it != actor)
      name = others[dice.below(others.size)]
      steps = steps_for(accounts.get(name))
      take_step(edit accounts, actor, name, steps[dice.below(steps.size)])

      for invitee in accounts.keys() {
        if accounts[invitee].sender is some(sender) and not accounts[sender].is_in_charge() {
          expect not accept(accounts[invitee].link)
          _ = accounts.swap_remove(invitee)
        }
      }

      listed = signed_in(actor).send(Server.people.list())
      for person in listed {
        sender = accounts[person.name.lower_ascii()].sender
        expect listed.first_where(it => it.id == person.invited_by)?.email
          == sender.map(it => "{it}@example.com")
      }

      expect Map.of(listed, it => (it.email, (it.role, it.is_disabled, it.is_invited)))
        == Map.of(accounts.keys(), it => {
          Account { role, is_disabled, sender, .. } = accounts[it]
          ("{it}@example.com", (role, is_disabled, sender is not none))
        })
    }
  })
}
