import calls { Edit }
import server/scenarios
import ./helpers { Crew, khuri, osian, said }
import ./main { play }

with scenarios

test "a guide can't approve, decline or open the curator's desk" {
  play(() => {
    crew = Crew()
    seen = crew.seen(crew.ask(crew.open(khuri), "Water?"))
    refusal = "Only a curator can do that."
    expect crew.guide.send(Server.review.approve(seen)) fails e and e.message == refusal
    expect crew.guide.send(Server.review.decline(seen, "")) fails e and e.message == refusal
    expect crew.guide.send(Server.review.list(:waiting, "", 1)) fails e and e.message == refusal
  })
}

test "the curator doesn't approve words that have changed since they saw them" {
  play(() => {
    crew = Crew()
    id = crew.ask(crew.open(khuri), "Water?")
    seen = crew.seen(id)
    changed = each(said("Something rude?"), said("Water?", "A child's full name"))
    _ = crew.guide.send(Server.entries.correct(id, Edit.of(said("Water?"), changed)))
    expect crew.curator.send(Server.review.approve(seen)) fails e and e.code == "changed_elsewhere"
  })
}

test "one curator's decision isn't undone by another who hasn't seen it" {
  play(() => {
    crew = Crew()
    id = crew.ask(crew.open(khuri), "Water?")
    seen = crew.seen(id)
    crew.decline(id)
    expect crew.curator.send(Server.review.approve(seen)) fails e and e.code == "changed_elsewhere"
  })
}

test "after a decision, only a curator corrects an entry, and nobody deletes it" {
  play(() => {
    crew = Crew()
    id = crew.ask(crew.open(khuri), "Wter?")
    if each(true, false) { crew.approve(id) } else { crew.decline(id) }
    deleting = Server.entries.delete(Seen.of(crew.seen(id).value.entry))
    expect crew.curator.send(deleting) fails e and e.message.contains("can't be deleted")
    correcting = Server.entries.correct(id, Edit.of(said("Wter?"), said("Water?")))
    expect crew.guide.send(correcting) fails e and e.message.contains("only a curator")
    expect crew.curator.send(correcting) == said("Water?")
  })
}

test "an offered question keeps its wording, but the asker's name can go" {
  play(() => {
    (crew, asked) = (Crew(), said("Water?", "Meena"))
    id = crew.ask(crew.open(khuri), "Water?", "Meena")
    crew.approve(id)
    _ = crew.open(osian)
    expect crew.curator.send(Server.entries.correct(id, Edit.of(asked, said("Tea?")))) fails e
      and e.message.contains("its wording is fixed")
    expect crew.curator.send(Server.entries.correct(id, Edit.of(asked, said("Water?")))).speaker
      == ""
  })
}
