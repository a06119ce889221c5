// Questions that ask the same thing, and the groups that a curator joins them into.
import calls { Seen }
import tasks
import server/scenarios { anonymous, kill, start }
import ../share/geography { Place, Position }
import ./groups { Join, Side }
import ./helpers { bagru, khuri, molela, osian, said }
import ./line
import ./main { play }
import ./tours { f, g, joined_tour, s, w1, w2, w3, water_tour }

with scenarios

// ## Joining and separating

test "joining members of two groups makes one group, which outlasts a restart" {
  play(() => {
    crew = water_tour()
    crew.join(w3, w1)
    crew.join(w2, g)
    expect crew.groups() == [[w1, w3], [w2, g]]
    crew.join(each(w2, g), each(w1, w3))
    kill()
    start([])
    expect crew.groups() == [[w1, w2, w3, g]]
  })
}

test "whichever question is separated or taken down, the rest stay together" {
  play(() => {
    crew = joined_tour()
    gone = each(w1, w2, w3)
    rest = [w1, w2, w3].filter(id => id != gone)
    if each(true, false) { crew.separate(gone) } else { crew.decline(gone) }
    expect crew.groups() == [rest]
    crew.approve(gone)
    expect crew.groups() == [rest]

    crew.separate(rest[0])
    expect crew.groups() == []
  })
}

test "a guide or a visitor can't join or separate" {
  play(() => {
    crew = joined_tour()
    joining = Server.groups.join(crew.seen_join(s, f))
    expect crew.guide.send(joining) fails e and e.kind is :forbidden
    expect anonymous().send(joining) fails e and e.kind is :signed_out
    expect crew.guide.send(Server.groups.separate(w1)) fails e and e.kind is :forbidden
    expect anonymous().send(Server.groups.separate(w1)) fails e and e.kind is :signed_out
    expect crew.groups() == [[w1, w2, w3]]
  })
}

test "only two approved questions that are apart are joined, and only a joined one is separated" {
  play(() => {
    crew = joined_tour()
    expect crew.join(s, s) fails e and e.message == "A question can't be joined with itself."
    expect crew.join(w1, w3) fails e and e.message == "Those two are already joined."

    (answer, waiting) = (3, crew.ask(3, "Waiting?"))
    crew.decline(g)
    ours = crew.seen_join(w1, s).value.first
    for question in [answer, waiting, g] {
      theirs = Side { question, members: [] }
      for pair in [Join { first: ours, second: theirs }, Join { first: theirs, second: ours }] {
        expect crew.curator.send(Server.groups.join(Seen.of(pair))) fails e
          and e.message == "Only approved questions can be joined."
      }
    }

    for id in [s, answer, waiting, g, 99] {
      expect crew.separate(id) fails e and e.message == "That question isn't joined with another."
    }

    expect crew.groups() == [[w1, w2, w3]]
  })
}

type Meanwhile = reworded | taken_down | joined | separated | renamed | merged | replaced

test "a join is refused if a member, its wording or its village has changed since" {
  play(() => {
    crew = water_tour()
    crew.join(w2, s)
    seen = crew.seen_join(w3, w2)
    change = each(Meanwhile.all)
    match change {
      :reworded => crew.correct_entry(w3, said("Rain?"))
      :taken_down => crew.decline(w3)
      :joined => crew.join(w2, w1)
      :separated => crew.separate(s)
      :renamed => _ = crew.correct_village(khuri, was => Place { ..was, name: "Kaku" })
      :merged => crew.merge(bagru, into: molela)
      :replaced => {
        crew.separate(s)
        crew.join(w2, g)
      }
    }

    before = crew.groups()
    expect crew.curator.send(Server.groups.join(seen)) fails e and match change {
      :taken_down => e.message == "Only approved questions can be joined."
      else => e.code == "changed_elsewhere"
    }

    expect crew.groups() == before
  })
}

test "a join isn't stopped by what its confirmation doesn't show" {
  play(() => {
    crew = water_tour()
    seen = crew.seen_join(w3, w2)
    crew.correct_entry(w3, said("W3?"))
    position = Position { latitude: 26.0, longitude: 73.0 }
    _ = crew.correct_village(osian, was => Place { ..was, position })
    crew.curator.send(Server.groups.join(seen))
    expect crew.groups() == [[w2, w3]]
  })
}

test "a joined question keeps its wording, but not its speaker" {
  play(() => {
    crew = water_tour()
    crew.join(w3, g)
    id = each(w3, g)
    text = crew.seen(id).value.entry.words.text
    expect crew.correct_entry(id, said("Rain?")) fails e
      and e.message.contains("is joined with another")
    crew.correct_entry(id, said(text))
    expect crew.seen(id).value.entry.words == said(text)

    crew.separate(w3)
    crew.correct_entry(id, said("Rain?"))
  })
}

test "of two joins with one question at once, only one gets through" {
  play(() => {
    crew = water_tour()
    joins = [crew.seen_join(w1, w2), crew.seen_join(w3, w2)]
    simulate(only: [], () => {
      statuses =
        tasks.map_index(2, i => crew.curator.post_call(Server.groups.join(joins[i])).status())
      expect (statuses == [200, 400] and crew.groups() == [[w1, w2]])
        or (statuses == [400, 200] and crew.groups() == [[w2, w3]])
    })
  })
}

test "a question that's joined as it's taken down ends up in no group" {
  play(() => {
    crew = water_tour()
    joining = Server.groups.join(crew.seen_join(w3, w2))
    simulate(only: [], () => {
      _ = tasks.map_index(2, i => {
        if i == 0 { crew.decline(w2) } else { _ = crew.curator.post_call(joining) }
      })

      crew.approve(w2)
      expect crew.groups() == []
    })
  })
}

// ## What a stop gets

test "each question keeps its place in line, and counts the answers that reach it" {
  play(() => {
    crew = joined_tour()
    expect crew.up_next() == [f, w3, g, w1, s, w2]
    stop = crew.open_next_day(molela)
    expect crew.offered(stop) == [f, w3, g]
    answer = crew.answer(stop, w3, "A lake")
    expect crew.up_next() == [f, g, s, w3, w1, w2]
    expect crew.guide.send(Server.line.list()).map(it => it.answers) == [0, 0, 1, 1, 2, 2]

    crew.decline(answer)
    expect crew.up_next() == [f, w3, g, w1, s, w2]
  })
}

test "a village skips the whole of a group in which it asked" {
  play(() => {
    crew = joined_tour()
    (village, offered) = each((khuri, "{f} {g}"), (osian, "{g}"), (bagru, "{f} {s}"))
    expect crew.offered(crew.open_next_day(village)).map(id => "{id}").join(" ") == offered
  })
}

test "a village skips the whole of a group in which it answered, even if that was declined" {
  play(() => {
    crew = water_tour()
    stop = crew.open_next_day(molela)
    crew.decline(crew.answer(stop, w3, "A lake"))
    crew.join(w2, w3)
    expect crew.offered(crew.open_next_day(molela)) == [f, g, w1]
    crew.separate(w3)
    expect crew.offered(crew.open_next_day(molela)) == [w2, f, g]
  })
}

test "a village skips a group in which it asked or answered under another name" {
  play(() => {
    crew = joined_tour()
    crew.merge(bagru, into: osian)
    expect crew.offered(crew.open_next_day(osian)) == []
  })
}

test "a new stop gets one question from a group, and one that's open keeps its two" {
  play(() => {
    crew = water_tour()
    opened = crew.open_next_day(molela)
    crew.join(w2, w3)
    expect crew.offered(opened) == [w2, f, w3]
    expect crew.offered(crew.open_next_day(molela)) == [w2, f, g]
  })
}

test "a stop that's opened during a join gets the questions from before it, or from after" {
  play(() => {
    crew = water_tour()
    joining = Server.groups.join(crew.seen_join(w2, w3))
    simulate(only: [], () => {
      _ = tasks.map_index(2, i => {
        if i == 0 { crew.curator.send(joining) } else { _ = crew.open(molela) }
      })

      expect crew.offered(4) == [w2, f, w3] or crew.offered(4) == [w2, f, g]
    })
  })
}
