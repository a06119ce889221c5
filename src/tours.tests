// The tours that several features' scenes start from.
import server/scenarios
import ./helpers { Crew, bagru, khuri, molela, osian }

// ## A small tour, with entries of every status

// The bus goes to Khuri, Osian, Bagru, Molela and Khuri again, a day apart. "Water?" (entry 1)
// travels 219 + 262 + 277 km, "Bread?" (2) 481, and Osian's "Songs?" 219. The rest go nowhere.
pub fn small_tour() -> Crew {
  crew = Crew()
  first = crew.open(khuri)
  (water, bread) = (crew.ask(first, "Water?", "Class 6"), crew.ask(first, "Bread?"))
  for id in [water, bread] { crew.approve(id) }
  _ = crew.ask(first, "Waiting?")

  second = crew.open_next_day(osian)
  for text in ["Tanks", "Pots"] { crew.approve(crew.answer(second, water, text)) }
  crew.decline(crew.answer(second, bread, "Declined"))
  songs = crew.ask(second, "Songs?")
  crew.approve(songs)

  (third, fourth) = (crew.open_next_day(bagru), crew.open_next_day(molela))
  crew.approve(crew.answer(fourth, water, "A lake"))
  _ = crew.answer(fourth, bread, "Waiting")
  crew.approve(crew.ask(fourth, "Clay?"))

  // Bagru's answers are typed up after Molela's.
  crew.approve(crew.answer(third, water, "Wells"))
  crew.approve(crew.answer(third, bread, "Wheat"))

  crew.approve(crew.answer(crew.open_next_day(khuri), songs, "Maand"))
  crew
}

// ## A tour on which three villages ask about water

// These are the ids of the tour's questions. W1, W2 and W3 all ask about water.
pub const w1 = 1
pub const s = 2
pub const w2 = 4
pub const f = 5
pub const w3 = 7
pub const g = 8

// Khuri asks W1 and S. Osian answers S, and asks W2 and F. Bagru answers W1, and asks W3 and G.
pub fn water_tour() -> Crew {
  crew = Crew()
  first = crew.open(khuri)
  for text in ["W1?", "S?"] { crew.approve(crew.ask(first, text)) }

  second = crew.open_next_day(osian)
  crew.approve(crew.answer(second, s, "Maand"))
  for text in ["W2?", "F?"] { crew.approve(crew.ask(second, text)) }

  third = crew.open_next_day(bagru)
  expect crew.offered(third) == [w1, w2, f]
  crew.approve(crew.answer(third, w1, "Wells"))
  for text in ["W3?", "G?"] { crew.approve(crew.ask(third, text, "Class 6")) }
  crew
}

pub fn joined_tour() -> Crew {
  crew = water_tour()
  crew.join(w1, w2)
  crew.join(w3, w2)
  crew
}
