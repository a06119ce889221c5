// The box under "Next village", whose list has to follow the text that's in it.
import random
import test_tabs { BrowserTab, css, role }
import server/scenarios { wait }
import ../share/geography { Place, PlaceName }
import ./helpers { Crew }
import ./main { play }
import ./villages

with scenarios, test_tabs

const box = "Next village"
const not_listed = "It isn't listed yet."

fn add_village(tab: BrowserTab, name: Str) {
  tab.click("Add a village")
  tab.type("Name", name)
  tab.type(css("dialog [role=combobox]"), "Jaisalmer")
  tab.click(role(:option, "Jaisalmer"))
  tab.type("Latitude", "26.83")
  tab.type("Longitude", "70.5")
  tab.click("Save village")
}

test "a village that's added after a search for something else is in the list" {
  play(() => {
    tab = Crew().guide.open_tab("/crew")
    tab.type(box, each("Sum", "Osi"))
    tab.press("escape")
    add_village(tab, "Sam")
    tab.click(box)
    expect tab.value(box) == "Sam, Jaisalmer" and not tab.is_visible(not_listed)
    expect tab.texts(css("[role=option]")) == ["Sam, Jaisalmer"]

    tab.press("escape")
    tab.click("Open stop")
    expect tab.is_visible("Open a stop at Sam?")
    tab.click("Cancel")
    tab.type(box, "Sum")
    expect tab.is_visible(not_listed)
  })
}

type Step = search | add | pick | take_back | rename

test "whatever came before, the list has each village that the box's text matches" {
  set_time_limit(3m)
  play(() => {
    crew = Crew()
    tab = crew.guide.open_tab("/crew")
    var dice = random.new(each(1, 2, 3, 4, 5, 6, 7, 8))
    for turn in 10..22 {
      listed = crew.guide.send(Server.villages.list())
      match Step.all[dice.below(Step.all.size)] {
        :search => tab.type(box, ["Sum", "Sam", "Osi", "Jai", ""][dice.below(5)])
        :add => add_village(tab, "Sam {turn}")
        :pick => {
          tab.press_in(box, "down")
          if tab.count(css("[role=option]")) > 0 { tab.press("enter") }
        }
        :take_back => tab.press_in(box, "escape")
        :rename => {
          name = PlaceName.of("Kanoi {turn}") else panic("it's short")
          _ = crew.correct_village(listed[listed.size - 1].id, was => Place { ..was, name })
          wait(15s)
        }
      }

      tab.click(box)
      matching = crew.guide.send(Server.villages.list())
        .map(it => "{it.place.name}, {it.place.district}")
        .filter(label => label.contains(tab.value(box)))
      options = tab.texts(css("[role=option]"))
      expect matching.filter(it => not options.has(it)) == []
      if not matching.is_empty() { expect not tab.is_visible(not_listed) }
      tab.click(css("h1"))
    }
  })
}
