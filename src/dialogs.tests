// A dialog that's taller than the window opens at its top, and the rest can be scrolled to.
import test_tabs { BrowserTab, css }
import server/scenarios { wait }
import ./helpers { Crew, khuri, osian }
import ./main { play }

with scenarios, test_tabs

const salty_wells =
  "In our village the wells have gone salty, and the tanker only comes on Tuesdays. "
    + "How do you store drinking water through the summer, and who in your family has the job of "
    + "fetching it each morning?"

const longest = "{salty_wells} ".repeat(3) + "And why?!"

expect longest.char_count() == 600

// Returns whether an element's top and bottom edges are within what the dialog shows.
fn edges_in_sight(tab: BrowserTab, target: Str) -> (Bool, Bool) {
  (frame, box) = (tab.bounding_box(css("dialog[open]")), tab.bounding_box(target))
  is_within = [box.y, box.y + box.height].map(y => frame.y <= y <= frame.y + frame.height)
  (is_within[0], is_within[1])
}

fn scroll_to_end(tab: BrowserTab) {
  tab.scroll_by(css("dialog[open]"), 0.0, 10_000.0)
  wait(1s)
}

test "Show large opens a long question at its top each time, and its end can be reached" {
  play(() => {
    (question, width, height) = each((salty_wells, 1366, 650), (longest, 390, 700))
    crew = Crew()
    crew.approve(crew.ask(crew.open(khuri), question))
    tab = crew.guide.open_tab("/crew/stops/{crew.open(osian)}")
    tab.resize(width, height)
    (asker, words) = (css("dialog .eyebrow", text: "Khuri asks"), css("dialog .question"))
    for _ in 0..2 {
      tab.click("Show large")
      expect edges_in_sight(tab, asker) == (true, true) and edges_in_sight(tab, words).0
      scroll_to_end(tab)
      expect edges_in_sight(tab, words) == (false, true)
      expect edges_in_sight(tab, "Close") == (true, true)
      tab.click("Close")
    }
  })
}

// This leaves out the search for a question to join, which opens at its field, ready for typing.
type Opening =
  | show_large
  | delete
  | separate
  | confirm_join
  | choose_merge
  | confirm_merge
  | add_village
  | edit_village
  | open_stop

// Khuri has three of the longest questions, of which two are joined. Osian's answer is as long.
fn wordy_tour() -> Crew {
  crew = Crew()
  first = crew.open(khuri)
  for _ in 0..3 { crew.approve(crew.ask(first, longest)) }
  crew.join(1, 2)
  _ = crew.answer(crew.open(osian), 1, longest)
  wait(24h)
  crew
}

fn open(tab: BrowserTab, opening: Opening) {
  tab.visit(match opening {
    :show_large | :delete => "/crew/stops/2"
    :separate | :confirm_join => "/crew/line"
    :choose_merge | :confirm_merge | :add_village | :edit_village => "/crew/villages"
    :open_stop => "/crew"
  })

  match opening {
    :show_large => tab.click(css("#offer-1 button", text: "Show large"))
    :delete => tab.click(css("button", text: "Delete"))
    :separate => tab.click(css("tbody tr:last-child button", text: "Separate"))
    :confirm_join => tab.click(css("tbody tr:last-child button", text: "Join"))
    :choose_merge | :confirm_merge => tab.click("Merge Khuri")
    :add_village => tab.click("Add a village")
    :edit_village => tab.click("Edit Khuri")
    :open_stop => {
      tab.type("Next village", "Khuri, Jaisalmer")
      tab.press("escape")
      tab.click("Open stop")
    }
  }

  if opening is :confirm_join | :confirm_merge {
    tab.type(css("dialog [role=combobox]"), "Jai")
    tab.click(css("[role=option]"))
    tab.click("Continue")
  }
}

test "every dialog opens at its top, even with the longest entries" {
  set_time_limit(3m)
  play(() => {
    tab = wordy_tour().curator.open_tab("/crew")
    (width, height) = each((1366, 650), (390, 700), (700, 390))
    tab.resize(width, height)
    hiding_their_start = Opening.all.filter(opening => {
      open(tab, opening)
      not edges_in_sight(tab, css("dialog[open] > :first-child")).0
    })

    expect hiding_their_start == []
  })
}
