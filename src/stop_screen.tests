// A guide at one stop, through the page.
import test_tabs { css }
import server/scenarios { becomes_true, wait }
import ./helpers { Crew, bagru, khuri, osian }
import ./main { play }

with scenarios, test_tabs

// Opens stop 2, at Osian, with two of Khuri's questions.
fn crew_at_osian() -> Crew {
  crew = Crew()
  first = crew.open(khuri)
  for text in ["Water?", "Bread?"] { crew.approve(crew.ask(first, text)) }
  _ = crew.open(osian)
  crew
}

test "a guide records an answer under its question, and sees what the curator decides" {
  play(() => {
    crew = crew_at_osian()
    tab = crew.guide.open_tab("/crew/stops/2")
    expect tab.texts(css("h3")) == ["Water?", "Bread?"] and tab.is_visible("0 of 2 answered")
    expect tab.texts(css("#offer-2 .eyebrow")) == ["Khuri, Jaisalmer asks"]

    tab.type(css("#offer-2 textarea"), "Bajra roti")
    tab.type(css("#offer-2 input"), "A cook")
    tab.click(css("#offer-2 form button"))
    expect tab.texts(css("#offer-2 .said")) == ["Bajra roti"] and tab.count(css(".said")) == 1
    expect tab.is_visible("A cook") and tab.is_visible("1 of 2 answered")
    expect tab.texts(css("main .badge")) == ["With the curator"]

    crew.decline(3)
    expect becomes_true(15s, () => tab.is_visible("The curator says: It names a child."))
    expect not tab.is_visible("Edit Bajra roti") and not tab.is_visible("Delete Bajra roti")
  })
}

test "a guide adds a question, corrects it, though not to a blank, and deletes it" {
  play(() => {
    tab = crew_at_osian().guide.open_tab("/crew/stops/2")
    tab.type("Their question", "Sngs?")
    tab.click("Save question")
    tab.click("Edit Sngs?")
    tab.type("Their words", " ")
    tab.click("Save")
    expect tab.is_visible("Type what they said, in up to 600 characters.")
    tab.type("Their words", "Songs?")
    tab.click("Save")
    expect tab.texts(css("#own-questions .said")) == ["Songs?"]
    tab.click("Delete Songs?")
    tab.click("Delete it")
    expect tab.count(css(".said")) == 0
  })
}

test "a question is saved once, whatever the network does" {
  play(() => {
    tab = crew_at_osian().guide.open_tab("/crew/stops/2")
    tab.type("Their question", "Songs?")
    tab.set_network(each(:lost_request(1), :lost_reply(1), :repeat(5s)))
    tab.click("Save question")
    wait(45s)
    expect tab.texts(css(".said")) == ["Songs?"] and tab.value("Their question") == ""
  })
}

test "with no signal, what was typed stays to be saved later" {
  play(() => {
    tab = crew_at_osian().guide.open_tab("/crew/stops/2")
    tab.type("Their question", "Songs?")
    tab.set_network(:offline)
    tab.click("Save question")
    wait(2m)
    expect tab.value("Their question") == "Songs?"
    tab.set_network(:ok)
    tab.click("Save question")
    expect tab.texts(css(".said")) == ["Songs?"]
  })
}

test "a question that's taken down leaves the crowd's view, but keeps its place" {
  play(() => {
    crew = crew_at_osian()
    tab = crew.guide.open_tab("/crew/stops/2")
    tab.click(css("#offer-1 button", text: "Show large"))
    expect tab.texts(css("dialog .question")) == ["Water?"]
    crew.decline(1)
    expect becomes_true(15s, () => tab.has_text(css("#offer-1"), "Please don't ask it."))
    expect tab.count(css("dialog .question")) == 0 and tab.count(css("#offer-1 form")) == 0
    expect tab.texts(css("h3")) == ["Water?", "Bread?"]
  })
}

test "a screen that's left open says when the bus has moved on, and when it's been back" {
  play(() => {
    crew = crew_at_osian()
    wait(24h)
    tab = crew.guide.open_tab("/crew/stops/2")
    expect tab.count(css(".alert")) == 1 and tab.attribute("Osian's page", "href") == "/villages/2"
    _ = crew.open(bagru)
    expect becomes_true(15s, () => tab.has_text(css("main"), "A later stop has been opened."))
    _ = crew.open(osian)
    expect becomes_true(15s, () => tab.is_visible("stop 4")) and tab.count(css("form")) == 0
  })
}
