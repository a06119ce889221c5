import server/scenarios { wait }
import ./helpers { Crew, deleting_entry, khuri, osian, said }
import ./main { play }
import ./stops

with scenarios

fn questions_at(crew: Crew, stop: Int) -> List<Entry> {
  crew.guide.send(Server.stops.detail(stop)).own_questions.map(it => it.entry)
}

test "a guide corrects and deletes a question, but not from a screen that's behind" {
  play(() => {
    crew = Crew()
    id = crew.ask(crew.open(khuri), "Wter?")
    misspelled = Entry { id, words: said("Wter?"), status: :waiting }
    expect questions_at(crew, 1) == [misspelled]

    _ = crew.guide.send(Server.entries.correct(id, Edit.of(said("Wter?"), said("Water?"))))
    expect crew.guide.send(Server.entries.correct(id, Edit.of(said("Wter?"), said("Tea?")))) fails e
      and e.code == "changed_elsewhere"
    expect crew.guide.send(deleting_entry(misspelled)) fails e and e.code == "changed_elsewhere"

    crew.guide.send(deleting_entry(Entry { ..misspelled, words: said("Water?") }))
    expect questions_at(crew, 1).is_empty()
    expect crew.ask(1, "Bread?") != id
  })
}

test "a stop takes late entries until the bus returns to its village" {
  play(() => {
    crew = Crew()
    first = crew.open(khuri)
    wait(24h)
    _ = crew.open(osian)
    _ = crew.ask(first, "Typed up a day later?")
    _ = crew.open(khuri)
    expect crew.ask(first, "Too late?") fails e and e.message.starts_with("The bus has been back")
  })
}

test "a question is saved once, even if the server crashes or its disk fails" {
  play(() => {
    crew = Crew()
    asking = Server.entries.ask(crew.open(khuri), said("पानी कहाँ रखते हैं?"))
    same_call = crew.guide.with_header("idempotency-key", "first-question")
    _ = simulate(() => same_call.post_call(asking))
    _ = same_call.send(asking)
    expect questions_at(crew, 1).map(it => it.words) == [said("पानी कहाँ रखते हैं?")]
  })
}
