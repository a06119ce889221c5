// The words of the public board, which can be translated in site/catalogs.
import messages

pub table Say                     | text: Literal? {
  brand                           | `The Next Village`
  title                           | `Questions for the Next Village`
  home                            | `The tour`
  questions                       | `Questions`
  villages                        | `Villages`
  answers                         | `Answers`
  crew                            | `Bus crew`
  to_board                        | `Go to the public board`
  tagline                         | `A museum bus in Rajasthan`
  intro                           | `At each stop, a village answers three questions from the road behind.`
  intro_end                       | `Then it leaves its own for the road ahead.`
  find_village                    | `Find your village`
  read_questions                  | `Read the questions`
  tour_map                        | `A sketch of the bus's route`
  farthest                        | `Traveled the farthest`
  unanswered                      | `Just set out`
  not_started                     | `The first questions will appear here once the curator has approved them.`
  search                          | `Search questions and answers`
  no_questions                    | `No questions were found.`
  village                         | `Village`
  district                        | `District`
  no_villages                     | `No villages are on the board yet.`
  search_villages                 | `Search villages and districts`
  no_such_village                 | `No villages were found.`
  km_heading                      | `Questions traveled`
  km(count: Int)                  | `{count, number} km`
  leg(count: Int)                 | `+{count, number} km`
  asks(name: Text)                | `{name} asks`
  question_from(name: Text)       | `A question from {name}`
  riding                          | `Riding the bus, and waiting for its first answer.`
  next_in_line(place: Int)        | `Number {place, number} in line. It could be asked at the next stop.`
  in_line(place: Int, stops: Int) | `Number {place, number} in line, about {stops, number} stops away.`
  given_to_another                | `Given to a question that asks the same thing`
  joined                          | `Questions that ask the same thing`
  joined_hint                     | `Their pages may have earlier answers too.`
  follow                          | `Follow its journey`
  answered_by(count: Int)         | `{count, plural, one {# village has} other {# villages have}} answered`
  in_district(name: Text)         | `{name} district`
  visited(days: Text)             | `The bus came on {days}`
  asked_count                     | `Questions sent`
  received                        | `Answers received`
  reached                         | `Villages reached`
  sent_from(name: Text)           | `Where {name}'s questions went`
  told(name: Text)                | `What {name} told other villages`
  none_sent                       | `This village has no questions on the board yet.`
  journey_map                     | `A sketch of the journey`
  measured                        | `Distances are straight lines, from home through each village that answered.`
  copy_link                       | `Copy link`
  copied                          | `The link is copied.`
  not_copied                      | `The link couldn't be copied. Use the address bar.`
  print                           | `Print for the classroom`
}

pub Say is translated
