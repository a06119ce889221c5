import random
import tasks
import test_tabs { css, role }
import server/scenarios { wait }
import ./helpers { Crew, khuri, osian }
import ./main { play }

with scenarios

test "a village has one stop a day, by India's clock" {
  play(() => {
    crew = Crew()  // It's 14:30 in India.
    expect [crew.open(khuri), crew.open(osian), crew.open(khuri)] == [1, 2, 1]
    wait(9h + 20m)
    expect crew.open(khuri) == 1
    wait(20m)
    expect crew.open(khuri) == 3
    expect "{crew.guide.send(Server.stops.detail(3)).stop.day}" == "2027-03-02"
  })
}

test "several people who open a village at once get the same stop, and lose no entries" {
  play(() => {
    crew = Crew()
    people = [copy crew.guide, copy crew.curator, copy crew.guide]
    simulate(only: [], () => {
      opened = tasks.map_index(people.size, i => {
        stop = people[i].send(Server.stops.open(khuri))
        _ = people[i].send(Server.entries.ask(stop, helpers.said("Question {i}?")))
        stop
      })

      expect opened == [1, 1, 1]
      expect crew.guide.send(Server.stops.detail(1)).own_questions.size == 3
    })
  })
}

test "a stop can't be opened at a village that isn't listed" {
  play(() => {
    expect Crew().open(99) fails e and e.message == "There's no such village."
  })
}

// ## Through the page

test "a guide adds a village on arriving, and opens a stop there" with test_tabs {
  play(() => {
    tab = Crew().guide.open_tab("/crew")
    tab.click("Add a village")
    tab.type("Name", "Kaku")
    tab.type(css("dialog [role=combobox]"), "Bikaner")
    tab.type("Latitude", "27.4")
    tab.type("Longitude", "73.2")
    tab.click("Save village")
    expect tab.value("Next village") == "Kaku, Bikaner"
    tab.click("Open stop")
    tab.click("Open it")
    expect tab.texts(css("h1")) == ["Kaku"]
      and tab.has_text(css(".empty"), "No questions were ready")
  })
}

test "a guide hears how many questions are ready, and can back out" with test_tabs {
  play(() => {
    crew = Crew()
    crew.approve(crew.ask(crew.open(khuri), "Water?"))
    _ = crew.ask(1, "Waiting?")
    tab = crew.guide.open_tab("/crew")
    tab.type("Next village", "osi")
    tab.click(role(:option, "Osian, Jodhpur"))
    tab.click("Open stop")
    expect tab.has_text(css("dialog"), "1 question is ready")
    tab.click("Cancel")
    expect crew.guide.send(Server.stops.list()).size == 1
  })
}

test "a guide is warned that opening a village the next morning closes its last stop"
    with test_tabs {
  play(() => {
    crew = Crew()
    _ = crew.open(osian)
    wait(18h)
    tab = crew.guide.open_tab("/crew")
    tab.type("Next village", "osi")
    tab.click(role(:option, "Osian, Jodhpur"))
    tab.click("Open stop")
    expect tab.has_text(css("dialog"), "Stop 1, on March 1, 2027, will take no more entries")
  })
}

test "on any tour, a guide is warned of just the stops that opening one closes" with test_tabs {
  set_time_limit(2m)
  play(() => {
    crew = Crew()
    tab = crew.guide.open_tab("/crew")
    var dice = random.new(each(1, 2)), open_stops = List<Int>()
    for stop in 1..=5 {
      village = ["Khuri, Jaisalmer", "Osian, Jodhpur"][dice.below(2)]
      tab.visit("/crew")
      tab.type("Next village", village)
      tab.click(role(:option, village))
      tab.click("Open stop")
      warned = open_stops.filter(id => tab.has_text(css("dialog"), "Stop {id},"))
      tab.click("Open it")
      closed = open_stops.filter(id => {
        crew.guide.post_call(Server.entries.ask(id, helpers.said("Late?"))).status() != 200
      })

      expect warned == closed
      open_stops.retain(id => not closed.has(id))
      open_stops.push(stop)
      tab.visit("/")
      wait(24h)
    }
  })
}

test "the tour lists each stop's entries, newest stop first" with test_tabs {
  play(() => {
    crew = Crew()
    crew.approve(crew.ask(crew.open(khuri), "Water?"))
    wait(24h)
    stop = crew.open(osian)
    for text in ["Tanks", "Wells", "Pots"] { _ = crew.answer(stop, 1, text) }
    _ = crew.ask(stop, "Songs?")

    tab = crew.guide.open_tab("/crew")
    expect tab.texts(css("tbody td")).join("|")
      == "Osian|Jodhpur|Mar 2, 2027|2|3|1|4|Khuri|Jaisalmer|Mar 1, 2027|1|0|1|0"
    expect tab.is_visible("3 answers and 1 new question so far")
    tab.click("Continue at Osian")
    expect tab.address() == "/crew/stops/2"
  })
}
