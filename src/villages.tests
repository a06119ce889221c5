import random
import test_tabs { css, role }
import server/scenarios { anonymous }
import ../share/geography { Latitude, Longitude, PlaceName, Position }
import ./account { signed_in }
import ./helpers { correcting_village, khuri_place, place }
import ./main { play }
import ./people { invited }

test "a village is listed once, though another district may have its name" with scenarios {
  play(() => {
    (guide, _) = invited("gita")
    expect guide.send(Server.villages.add(khuri_place)) == 1
    again = place(each("Khuri", " KHURI "), "jaisalmer", 26.0, 71.0)
    expect guide.send(Server.villages.add(again)) fails e
      and e.message == "That district already has a village with this name."
    expect guide.send(Server.villages.add(place("Khuri", "Sikar", 27.7, 75.0))) == 2
    listed = guide.send(Server.villages.list())
    expect listed.map(village => village.place.district) == ["Jaisalmer", "Sikar"]
  })
}

test "a village can't be added or renamed to a name that only looks different to a computer"
    with scenarios {
  play(() => {
    curator = signed_in("curator")
    for name in ["Guda Bishnoiyan", "गुड़ा", "Osian"] {
      _ = curator.send(Server.villages.add(place(name, "Jodhpur", 26.1, 73.1)))
    }

    copies = [
      place("Guda  Bishnoiyan", "Jodhpur", 26.0, 73.0),
      place("Guda Bishnoiyan\u{200b}", "Jodhpur", 26.0, 73.0),
      place("Guda\u{a0}Bishnoiyan", "Jodhpur", 26.0, 73.0),
      place("GudaBishnoiyan", "Jodhpur", 26.0, 73.0),
      place("Ｇuda Bishnoiyan", "Jodhpur", 26.0, 73.0),
      place("Guda Bishnoiyan", "Jodh\u{ad}pur", 26.0, 73.0),
      place("गु\u{95c}ा", "Jodhpur", 26.0, 73.0),  // The letter and its dot are one character.
      place("गुड\u{200d}\u{93c}ा", "Jodhpur", 26.0, 73.0),
    ]
    listed = place("Osian", "Jodhpur", 26.1, 73.1)
    refusal = "That district already has a village with this name."
    for again in copies {
      expect curator.send(Server.villages.add(again)) fails e and e.message == refusal
      expect curator.send(correcting_village(3, listed, again)) fails e and e.message == refusal
    }
  })
}

test "names that differ in a vowel sign, a dot or a number are different villages" {
  names: [PlaceName] = ["गुड़ा", "गुडा", "गुड़ी", "गड़ा", "Chak 12", "Chak 21", "Chak 1-2"]
  keys = names.map(name => VillageRow(Place { ..khuri_place, name }).name_key())
  expect Set.of(keys).size == names.size
}

const unseen = [
  " ",
  "\t",
  "\n",
  "\0",
  "\u{a0}",
  "\u{200b}",
  "\u{200e}",
  "\u{2800}",
  "\u{3164}",
  "\u{fe0f}",
]

test "nothing unseen, put anywhere in any name, makes it another" (name: PlaceName, at: u8) {
  start = name.first_bytes(Int(at) % (name.size + 1))
  for extra in unseen {
    padded = PlaceName.of("{start}{extra}{name[start.size..]}") else continue
    expect VillageRow(Place { ..khuri_place, name: padded }).name_key()
      == VillageRow(Place { ..khuri_place, name }).name_key()
  }
}

test "a stranger can't list or add villages" with scenarios {
  play(() => {
    expect anonymous().send(Server.villages.list()) fails e and e.kind is :signed_out
    expect anonymous().send(Server.villages.add(khuri_place)) fails e and e.kind is :signed_out
  })
}

test "a guide adds a village, and is told if it's outside Rajasthan" with scenarios, test_tabs {
  play(() => {
    tab = invited("gita").0.open_tab("/crew/villages")
    tab.click("Add a village")
    tab.type("Name", "Khuri")
    tab.type(css("dialog [role=combobox]"), "jais")
    tab.click(role(:option, "Jaisalmer"))
    tab.type("Latitude", "70.71")
    tab.type("Longitude", "70.71")
    tab.click("Save village")
    expect tab.is_visible("Enter a latitude in Rajasthan, from 23 to 30.3.")
    tab.type("Latitude", "26.61")
    tab.click("Save village")
    expect tab.texts(css("tbody td")) == ["Khuri", "Jaisalmer", "26.61° N, 70.71° E", ""]
  })
}

test "a guide who adds a village under another spelling is shown the one that's listed there"
    with scenarios, test_tabs {
  play(() => {
    (guide, _) = invited("gita")
    _ = guide.send(Server.villages.add(khuri_place))
    tab = guide.open_tab(each("/crew", "/crew/villages"))
    tab.click("Add a village")
    tab.type("Name", "खुहड़ी")
    tab.type("Latitude", "26.65")
    tab.type("Longitude", "70.71")
    expect tab.texts(css("dialog .nearby li")) == ["Khuri, Jaisalmer (4 km away)"]
  })
}

test "wherever a new village is placed, its three nearest within 30 km are shown"
    with scenarios, test_tabs {
  set_time_limit(2m)
  play(() => {
    (guide, _) = invited("gita")
    var dice = random.new(each(1, 2)), listed = List<Place>()
    for number in 1..=8 {
      name = PlaceName.of("Chak {number}") else panic("it's short")
      added = Place { name, district: "Pali", position: somewhere(edit dice) }
      _ = guide.send(Server.villages.add(added))
      listed.push(added)
    }

    tab = guide.open_tab("/crew")
    tab.click("Add a village")
    for _ in 0..8 {
      pin = somewhere(edit dice)
      tab.type("Latitude", "{pin.latitude}")
      tab.type("Longitude", "{pin.longitude}")
      var nearest = List<Text>()
      for km in 0..=30 {
        for other in listed.filter(it => geography.km_between(pin, it.position) == km) {
          nearest.push("{other.name}, Pali ({km} km away)")
        }
      }

      nearest.truncate(3)
      expect tab.texts(css("dialog .nearby li")) == nearest
    }
  })
}

fn somewhere(edit dice: random.Rng) -> Position {
  Position {
    latitude: Latitude.of(26.0 + F64(dice.below(12)) / 16.0) else panic("it's in the box"),
    longitude: Longitude.of(73.0 + F64(dice.below(12)) / 16.0) else panic("it's in the box"),
  }
}

test "a tap on the map places the village" with scenarios, test_tabs {
  play(() => {
    tab = signed_in("curator").open_tab("/crew/villages")
    tab.click("Add a village")
    tab.click(css("svg.map"))  // That's in its middle.
    expect (tab.value("Latitude").to_float() else 0.0).is_near(26.65, 0.03)
    expect (tab.value("Longitude").to_float() else 0.0).is_near(73.85, 0.03)
    expect tab.bounding_box(css(".marker")).overlaps(tab.bounding_box(css(".land")))
  })
}

test "only a curator corrects a village" with scenarios, test_tabs {
  play(() => {
    (guide, _) = invited("gita")
    id = guide.send(Server.villages.add(khuri_place))
    expect not guide.open_tab("/crew/villages").is_visible("Edit Khuri")
    expect guide.send(correcting_village(id, khuri_place, khuri_place)) fails e
      and e.kind is :forbidden

    tab = signed_in("curator").open_tab("/crew/villages")
    tab.click("Edit Khuri")
    tab.type("Name", "Khuhri")
    tab.click("Save village")
    expect guide.send(Server.villages.list())[0].place == Place { ..khuri_place, name: "Khuhri" }
  })
}
