import test_tabs { css }
import server/scenarios { wait }
import ./helpers { Crew, khuri, osian }
import ./main { play }

test "the line has just the approved questions, in turn" with scenarios, test_tabs {
  play(() => {
    crew = Crew()
    expect crew.guide.open_tab("/crew/line")
      .is_visible("Questions join the line when they're approved.")
    water = crew.ask(crew.open(khuri), "Water?")
    crew.approve(water)
    wait(48h)
    stop = crew.open(osian)
    for text in ["Tanks", "Wells", "Pots", "Ponds"] { crew.approve(crew.answer(stop, water, text)) }
    crew.approve(crew.ask(stop, "Songs?"))
    crew.decline(crew.ask(stop, "Declined?"))
    _ = crew.ask(stop, "Waiting?")
    wait(25h)

    tab = crew.guide.open_tab("/crew/line")
    expect tab.texts(css("tbody td")).join(" ") == "Songs? Osian 1 0 1 0 Water? Khuri 2 4 3 1"
  })
}
