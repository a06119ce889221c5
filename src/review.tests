import calls { Edit }
import tasks
import server/scenarios { anonymous }
import ../share/geography { Place, Position }
import ./board
import ./helpers { Crew, deleting_entry, khuri, khuri_place, osian, said }
import ./main { play }

with scenarios

test "a guide can't approve, decline or open the curator's desk" {
  play(() => {
    crew = Crew()
    seen = crew.seen(crew.ask(crew.open(khuri), "Water?"))
    refusal = "Only a curator can do that."
    expect crew.guide.send(Server.review.approve(seen)) fails e and e.message == refusal
    expect crew.guide.send(Server.review.decline(seen, "")) fails e and e.message == refusal
    expect crew.guide.send(Server.review.list(:waiting, "", 1)) fails e and e.message == refusal
  })
}

test "the curator doesn't approve words that have changed since they saw them" {
  play(() => {
    crew = Crew()
    id = crew.ask(crew.open(khuri), "Water?")
    seen = crew.seen(id)
    changed = each(said("Something rude?"), said("Water?", "A child's full name"))
    _ = crew.guide.send(Server.entries.correct(id, Edit.of(said("Water?"), changed)))
    expect crew.curator.send(Server.review.approve(seen)) fails e and e.code == "changed_elsewhere"
  })
}

test "the curator doesn't approve an entry whose village was renamed since they saw it" {
  play(() => {
    crew = Crew()
    seen = crew.seen(crew.ask(crew.open(khuri), "Water?"))
    _ = crew.correct_village(khuri, was => Place { ..was, name: "Something rude" })
    expect crew.curator.send(Server.review.approve(seen)) fails e and e.code == "changed_elsewhere"
  })
}

test "if a guide corrects an entry just as the curator approves it, only one of them gets through" {
  play(() => {
    crew = Crew()
    id = crew.ask(crew.open(khuri), "Water?")
    approving = Server.review.approve(crew.seen(id))
    correcting = Server.entries.correct(id, Edit.of(said("Water?"), said("Something rude?")))
    simulate(only: [], () => {
      statuses = tasks.map_index(2, i => {
        reply = if i == 0 {
          crew.curator.post_call(approving)
        } else {
          crew.guide.post_call(correcting)
        }

        reply.status()
      })

      shown = anonymous().send(Server.board.questions("", 1)).journeys.map(it => it.question)
      expect (statuses == [200, 403] and shown == [said("Water?")])
        or (statuses == [400, 200] and shown.is_empty())
    })
  })
}

test "correcting a village leaves its newest entry waiting, and off the board" {
  play(() => {
    crew = Crew()
    id = crew.ask(crew.open(khuri), "Water?")
    moved = Place { ..khuri_place, position: Position { latitude: 26.6, longitude: 70.7 } }
    expect crew.correct_village(khuri, _ => moved) == moved
    expect crew.seen(id).value.entry.status is :waiting
    expect anonymous().send(Server.board.questions("", 1)).journeys == []
  })
}

test "one curator's decision isn't undone by another who hasn't seen it" {
  play(() => {
    crew = Crew()
    id = crew.ask(crew.open(khuri), "Water?")
    seen = crew.seen(id)
    crew.decline(id)
    expect crew.curator.send(Server.review.approve(seen)) fails e and e.code == "changed_elsewhere"
  })
}

test "after a decision, only a curator corrects an entry, and nobody deletes it" {
  play(() => {
    crew = Crew()
    id = crew.ask(crew.open(khuri), "Wter?")
    if each(true, false) { crew.approve(id) } else { crew.decline(id) }
    deleting = deleting_entry(crew.seen(id).value.entry)
    expect crew.curator.send(deleting) fails e and e.message.contains("can't be deleted")
    correcting = Server.entries.correct(id, Edit.of(said("Wter?"), said("Water?")))
    expect crew.guide.send(correcting) fails e and e.message.contains("only a curator")
    expect crew.curator.send(correcting) == said("Water?")
  })
}

test "an offered question keeps its wording, but the asker's name can go" {
  play(() => {
    (crew, asked) = (Crew(), said("Water?", "Meena"))
    id = crew.ask(crew.open(khuri), "Water?", "Meena")
    crew.approve(id)
    _ = crew.open(osian)
    expect crew.curator.send(Server.entries.correct(id, Edit.of(asked, said("Tea?")))) fails e
      and e.message.contains("its wording is fixed")
    expect crew.curator.send(Server.entries.correct(id, Edit.of(asked, said("Water?")))).speaker
      == ""
  })
}
