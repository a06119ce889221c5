// The example in README.md, press by press. Change the two together.
import test_tabs { BrowserTab, css, open_tab }
import server/scenarios
import ./account { sign_in_by_form }
import ./main { play }

fn open_new_village(tab: BrowserTab, name: Str, district: Str, latitude: Str, longitude: Str) {
  tab.click("Add a village")
  tab.type("Name", name)
  tab.type(css("dialog [role=combobox]"), district)
  tab.type("Latitude", latitude)
  tab.type("Longitude", longitude)
  for button in ["Save village", "Open stop", "Open it"] { tab.click(button) }
}

fn approve_in_review(tab: BrowserTab) {
  tab.click(css("nav a[href='/crew/review']"))
  tab.click(css("button", text: "Approve"))
}

test "a newcomer gets from signing in to a teacher reading an answer" with scenarios, test_tabs {
  play(() => {
    tab = open_tab("/crew")
    sign_in_by_form(tab, "curator", "a-password")
    open_new_village(tab, "Khuri", "Jaisalmer", "26.61", "70.71")
    tab.type("Their question", "How do you store water?")
    tab.click("Save question")
    approve_in_review(tab)

    tab.click("Stops")
    open_new_village(tab, "Osian", "Jodhpur", "26.72", "72.91")
    tab.type("Their answer", "In a tanka")
    tab.click("Save answer")
    approve_in_review(tab)

    teacher = open_tab("/villages", browser: "private")
    teacher.click("Khuri")
    expect teacher.texts(css("#asked :is(.milestone, h3, .halt, .said)"))
      == ["219 km", "How do you store water?", "Osian", "In a tanka"]
  })
}
