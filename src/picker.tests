// The box under "Next village", whose list has to follow the text that's in it.
import test_tabs { BrowserTab, css, role }
import server/scenarios
import ./helpers { Crew }
import ./main { play }

with scenarios, test_tabs

const box = "Next village"
const not_listed = "It isn't listed yet."

fn add_village(tab: BrowserTab, name: Str) {
  tab.click("Add a village")
  tab.type("Name", name)
  tab.type(css("dialog [role=combobox]"), "Jaisalmer")
  tab.click(role(:option, "Jaisalmer"))
  tab.type("Latitude", "26.83")
  tab.type("Longitude", "70.5")
  tab.click("Save village")
}

test "a village that's added after a search for something else is in the list" {
  play(() => {
    tab = Crew().guide.open_tab("/crew")
    tab.type(box, each("Sum", "Osi"))
    tab.press("escape")
    add_village(tab, "Sam")
    tab.click(box)
    expect tab.value(box) == "Sam, Jaisalmer" and not tab.is_visible(not_listed)
    expect tab.texts(css("[role=option]")).has("Sam, Jaisalmer")

    tab.press("escape")
    tab.click("Open stop")
    expect tab.is_visible("Open a stop at Sam?")
    tab.click("Cancel")
    tab.type(box, "Sum")
    expect tab.is_visible(not_listed)
  })
}
