import tasks
import server/scenarios { wait }
import ./helpers { Crew, khuri, osian }
import ./main { play }

with scenarios

test "a village has one stop a day, by India's clock" {
  play(() => {
    crew = Crew()  // It's 14:30 in India.
    expect [crew.open(khuri), crew.open(osian), crew.open(khuri)] == [1, 2, 1]
    wait(9h + 20m)
    expect crew.open(khuri) == 1
    wait(20m)
    expect crew.open(khuri) == 3
    expect "{crew.guide.send(Server.stops.detail(3)).stop.day}" == "2027-03-02"
  })
}

test "several people who open a village at once get the same stop, and lose no entries" {
  play(() => {
    crew = Crew()
    people = [copy crew.guide, copy crew.curator, copy crew.guide]
    simulate(only: [], () => {
      opened = tasks.map_index(people.size, i => {
        stop = people[i].send(Server.stops.open(khuri))
        _ = people[i].send(Server.entries.ask(stop, helpers.said("Question {i}?")))
        stop
      })

      expect opened == [1, 1, 1]
      expect crew.guide.send(Server.stops.detail(1)).own_questions.size == 3
    })
  })
}

test "a stop can't be opened at a village that isn't listed" {
  play(() => {
    expect Crew().open(99) fails e and e.message == "There's no such village."
  })
}
