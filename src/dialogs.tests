// A dialog that's taller than the window opens at its top, and the rest can be scrolled to.
import test_tabs { BrowserTab, css }
import server/scenarios { wait }
import ./helpers { Crew, khuri, osian }
import ./main { play }

with scenarios, test_tabs

const salty_wells =
  "In our village the wells have gone salty, and the tanker only comes on Tuesdays. "
    + "How do you store drinking water through the summer, and who in your family has the job of "
    + "fetching it each morning?"

const longest = "{salty_wells} ".repeat(3) + "And why?!"

expect longest.char_count() == 600

// Returns whether an element's top and bottom edges are within what the dialog shows.
fn edges_in_sight(tab: BrowserTab, target: Str) -> (Bool, Bool) {
  (frame, box) = (tab.bounding_box(css("dialog[open]")), tab.bounding_box(target))
  is_within = [box.y, box.y + box.height].map(y => frame.y <= y <= frame.y + frame.height)
  (is_within[0], is_within[1])
}

fn scroll_to_end(tab: BrowserTab) {
  tab.scroll_by(css("dialog[open]"), 0.0, 10_000.0)
  wait(1s)
}

test "Show large opens a long question at its top each time, and its end can be reached" {
  play(() => {
    (question, width, height) = each((salty_wells, 1366, 650), (longest, 390, 700))
    crew = Crew()
    crew.approve(crew.ask(crew.open(khuri), question))
    tab = crew.guide.open_tab("/crew/stops/{crew.open(osian)}")
    tab.resize(width, height)
    (asker, words) = (css("dialog .eyebrow", text: "Khuri asks"), css("dialog .question"))
    for _ in 0..2 {
      tab.click("Show large")
      expect edges_in_sight(tab, asker) == (true, true) and edges_in_sight(tab, words).0
      scroll_to_end(tab)
      expect edges_in_sight(tab, words) == (false, true)
      expect edges_in_sight(tab, "Close") == (true, true)
      tab.click("Close")
    }
  })
}
