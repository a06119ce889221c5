// Takes the real server on drawn tours, and compares the whole public board, and the warnings on
// the stops' cards, with a plain model.
import calls { Edit }
import random
import test_tabs
import time
import server/scenarios { anonymous, wait }
import ../share/entry { Words }
import ../share/geography { Place, Position, Village }
import ./board { JoinedQuestion, Overview, QuestionDetail, Told, Totals, VillageLine, VillagePage }
import ./entries
import ./helpers { Crew, correcting_village, place, said }
import ./journeys { Answer, Halt, Journey, LatestAnswer, Teaser }
import ./main { play }
import ./villages

// ## The tour so far

data Visit { id: Int, village: Int, day: time.Date }

data Slip {
  id: Int,
  stop: Int,
  answers_to: Int?,
  words: Words,
  is_approved: Bool = false,
  is_decided: Bool = false,
}

// A merge moves the copy's visits to the kept village, and puts that in its place in `villages`.
data Tour {
  villages: List<Village>,
  visits: List<Visit> = [],
  slips: List<Slip> = [],
  groups: List<List<Int>> = [],
}

fn Tour.group_with(self, question: Int) -> List<Int> {
  @groups.first_where(it => it.has(question)) else [question]
}

fn Tour.is_asked_by(self, question: Int, village: Int) -> Bool {
  stop = @slips.first_where(it => it.id == question)?.stop
  @visits.any(it => it.id == stop and it.village == village)
}

// ## What the board should show

fn Tour.public_at(self, visit: Visit) -> List<Slip> {
  @slips.filter(slip => {
    question = slip.answers_to else slip.id
    slip.stop == visit.id
      and slip.is_approved
      and @slips.any(it => it.id == question and it.is_approved)
      and (slip.answers_to is none or not @is_asked_by(question, visit.village))
  })
}

fn Tour.public_visits(self) -> List<Visit> { @visits.filter(it => not @public_at(it).is_empty()) }

fn Tour.reaching(self, question: Int, start: Int, visit: Visit) -> List<Slip> {
  is_further_on = start < visit.id and not @is_asked_by(question, visit.village)
  @public_at(visit).filter(it => {
    given_to = it.answers_to else return false
    given_to == question or (@group_with(question).has(given_to) and is_further_on)
  })
}

// The slips are in the order that they were typed in, so the first has waited longest.
fn Tour.place_in_line(self, question: Int) -> Int? {
  unanswered = @slips
    .filter(it => it.answers_to is none and it.is_approved)
    .filter(it => @visits.all(visit => @reaching(it.id, it.stop, visit).is_empty()))
    .map(it => it.id)
  if not unanswered.has(question) { return none }
  firsts = unanswered.filter(id => unanswered.first_where(it => @group_with(id).has(it)) == id)
  (try firsts.find_where(it => @group_with(question).has(it))) + 1
}

fn Tour.journey(self, asked: Slip, start: Visit) -> Journey {
  home = @villages[start.village - 1]
  var halts = List<Halt>(), position = home.place.position
  for visit in @visits {
    answers = @reaching(asked.id, asked.stop, visit)
      .map(it => Answer { words: it.words, given_to: it.answers_to else panic("it's an answer") })
    if answers.is_empty() { continue }
    village = @villages[visit.village - 1]
    if halts.last()?.village == village {
      halts[halts.size - 1].answers.extend(answers)
      continue
    }

    leg_km = geography.km_between(position, village.place.position)
    halts.push(Halt { village, day: visit.day, leg_km, answers })
    position = village.place.position
  }

  km = halts.sum(it => it.leg_km)
  place_in_line = @place_in_line(asked.id)
  Journey { id: asked.id, question: asked.words, home, day: start.day, place_in_line, halts, km }
}

fn Tour.journeys(self) -> List<Journey> {
  @visits.flat_map(visit => {
    @public_at(visit).filter(it => it.answers_to is none).map(asked => @journey(asked, visit))
  })
}

fn Tour.totals_of(self, asked: [Journey]) -> Totals {
  questions = @slips.filter(slip => asked.any(it => it.id == slip.id))
  received = questions.flat_map(it => @visits.flat_map(visit => @reaching(it.id, it.stop, visit)))
  Totals {
    questions: asked.size,
    answers: Set.of(received.map(it => it.id)).size,
    km: asked.flat_map(it => it.halts).sum(it => it.leg_km),
  }
}

fn without_repeats(listed: [Village]) -> List<Village> {
  var kept = List<Village>()
  for village in listed {
    if not kept.has(village) { kept.push(village) }
  }

  kept
}

fn teaser_of(journey: Journey) -> Teaser {
  Journey { id, question, home, day, place_in_line, halts, km } = journey
  answers =
    halts.flat_map(it => it.answers.map(answer => LatestAnswer { village: it.village, answer }))
  village_count = without_repeats(halts.map(it => it.village)).size
  Teaser { id, question, home, day, place_in_line, km, village_count, latest: answers.last() }
}

fn Tour.told_by(self, village: Village) -> List<Told> {
  given = @visits.filter(it => it.village == village.id).flat_map(visit => @public_at(visit))
  @journeys()
    .map(it => Told {
      id: it.id,
      question: it.question,
      home: it.home,
      answers: given.filter(slip => slip.answers_to == it.id).map(slip => slip.words),
    })
    .filter(it => not it.answers.is_empty())
}

fn Tour.overview(self) -> Overview {
  asked = @journeys()
  route = @public_visits().map(visit => @villages[visit.village - 1])
  var farthest = asked.filter(it => it.halts.size > 0).sorted_by(it => -it.km)
  var unanswered = asked.reversed().filter(it => it.halts.size == 0)
  farthest.truncate(3)
  unanswered.truncate(3)
  Overview {
    totals: @totals_of(asked),
    route,
    villages: without_repeats(route),
    farthest: farthest.map(teaser_of),
    unanswered: unanswered.map(teaser_of),
  }
}

fn Tour.page_of(self, village: Village) -> VillagePage? {
  visits = @public_visits().filter(it => it.village == village.id).map(it => it.day)
  if visits.is_empty() { return none }
  asked = @journeys().filter(it => it.home == village)
  VillagePage {
    village,
    visits,
    totals: @totals_of(asked),
    asked,
    reached: without_repeats(asked.flat_map(it => it.halts).map(it => it.village)),
    answered: @told_by(village),
  }
}

fn Tour.expect_on_board(self) {
  teacher = anonymous()
  expect teacher.send(Server.board.overview()) == @overview()

  var lines = List<VillageLine>()
  for i, village in @villages {
    if @page_of(village) is some(page) {
      expect teacher.send(Server.board.village(i + 1)) == page
      if village.id != i + 1 { continue }
      Place { name, district, .. } = village.place
      lines.push(VillageLine { id: village.id, name, district, totals: page.totals })
    } else {
      expect teacher.send(Server.board.village(i + 1)) fails e and e.kind is :not_found
    }
  }

  expect teacher.send(Server.board.villages()).sorted_by(it => it.id) == lines

  asked = @journeys()
  var newest = asked.reversed()
  newest.truncate(20)
  expect teacher.send(Server.board.questions("", 1)).journeys == newest.map(teaser_of)
  for slip in @slips {
    if asked.first_where(it => it.id == slip.id) is some(journey) {
      joined = asked
        .filter(it => it.id != slip.id and @group_with(slip.id).has(it.id))
        .map(it => JoinedQuestion { id: it.id, text: it.question.text, home: it.home })
      expect teacher.send(Server.board.question(slip.id)) == QuestionDetail { journey, joined }
    } else {
      expect teacher.send(Server.board.question(slip.id)) fails e and e.kind is :not_found
    }
  }
}

// ## What a stop's card should show

// Returns a question's words, and then why it shouldn't be asked at this visit, if it shouldn't.
fn Tour.card(self, visit: Visit, question: Int) -> List<Text> {
  asked = @slips.first_where(it => it.id == question) else panic("it can't be deleted")
  name = @villages[visit.village - 1].place.name
  answered = @visits.first_where(earlier => {
    earlier.id < visit.id and earlier.village == visit.village and @slips.any(slip => {
      given_to = slip.answers_to else return false
      slip.stop == earlier.id
        and @group_with(question).has(given_to)
        and not @is_asked_by(given_to, visit.village)
    })
  })

  var shown: List<Text> = [asked.words.text]
  if not asked.is_approved {
    shown.push("The curator has taken this question down. Please don't ask it.")
  } else if @is_asked_by(question, visit.village) {
    shown.push("This turned out to be {name}'s own question. Please don't ask it here.")
  } else if answered is some(first) {
    shown.push("{name} has already answered this, at stop {first.id}. Please don't ask it again.")
  }

  shown
}

// ## What the crew does

fn Tour.drive_to(edit self, crew: Crew, listing: Int) {
  wait(24h)
  id = crew.open(listing)
  @visits.push(Visit { id, village: @villages[listing - 1].id, day: time.date(Clock.now()) })
}

// Some entries are typed up late. Few are questions, so that each has a chance to travel far.
fn Tour.type_in(edit self, crew: Crew, edit dice: random.Rng) {
  village = @visits[max(0, @visits.size - 1 - dice.below(3))].village
  stop = @visits.last_where(it => it.village == village)?.id else panic("the bus has been there")
  open = crew.offered(stop).filter(
    id => @slips.any(it => it.id == id and it.is_approved) and not @is_asked_by(id, village)
  )
  words = said("Words {dice.below(1_000)}", "Class {dice.below(10)}")
  answers_to = if open.is_empty() or dice.below(8) == 0 {
    none
  } else {
    open[dice.below(open.size)]
  }

  id = match answers_to {
    some(question) => crew.guide.send(Server.entries.answer(stop, question, words))
    none => crew.guide.send(Server.entries.ask(stop, words))
  }

  @slips.push(Slip { id, stop, answers_to, words })
  if dice.below(3) > 0 { @decide(crew, @slips.size - 1, is_approved: true) }
}

fn Tour.decide(edit self, crew: Crew, at: Int, is_approved: Bool = false) {
  edit slip = @slips[at]
  if is_approved { crew.approve(slip.id) } else { crew.decline(slip.id) }
  (slip.is_approved, slip.is_decided) = (is_approved, true)
  if not is_approved { @separate(@slips[at].id) }
}

fn Tour.separate(edit self, question: Int) {
  for edit group in @groups { group.retain(id => id != question) }
}

// Joins two approved questions, or separates one if they're together already.
fn Tour.regroup(edit self, crew: Crew, edit dice: random.Rng) {
  approved = @slips.filter(it => it.answers_to is none and it.is_approved).map(it => it.id)
  if approved.size < 2 { return }
  (a, b) = (approved[dice.below(approved.size)], approved[dice.below(approved.size)])
  if not @group_with(a).has(b) {
    crew.join(a, b)
    joined = @group_with(a) + @group_with(b)
    @groups = @groups.filter(it => not it.has(a) and not it.has(b)) + [joined]
  } else if a != b {
    crew.separate(a)
    @separate(a)
  }
}

type Chore = change_decision | clear_speaker | delete_entry | move_village

// The likelier one is repeated.
const chores: [Chore] = [
  :change_decision, :change_decision, :clear_speaker, :delete_entry, :move_village,
]

fn Tour.tidy_up(edit self, crew: Crew, edit dice: random.Rng) {
  at = dice.below(@slips.size)
  slip = copy @slips[at]
  match chores[dice.below(chores.size)] {
    :change_decision => @decide(crew, at, is_approved: not slip.is_approved)
    :clear_speaker => {
      unnamed = Edit.of(slip.words, said(slip.words.text))
      @slips[at].words = crew.curator.send(Server.entries.correct(slip.id, unnamed))
    }
    :delete_entry => if not slip.is_decided {
      crew.delete_entry(slip.id)
      @slips.remove(at)
    }
    :move_village => {
      village = copy @villages[dice.below(@villages.size)]
      moved = Place { ..village.place, position: Position { latitude: 23.0, longitude: 69.4 } }
      _ = crew.curator.send(correcting_village(village.id, village.place, moved))
      @replace(village, Village { id: village.id, place: moved })
    }
  }
}

fn Tour.merge(edit self, crew: Crew, edit dice: random.Rng) {
  merged = copy @villages[@visits[dice.below(@visits.size)].village - 1]
  kept = copy @villages[dice.below(@villages.size)]
  if merged == kept { return }
  crew.merge(merged.id, into: kept.id)
  @replace(merged, kept)
}

fn Tour.replace(edit self, was: Village, now: Village) {
  for edit village in @villages {
    if village == was { village = now }
  }

  for edit visit in @visits {
    if visit.village == was.id { visit.village = now.id }
  }
}

// ## The drawn tours

test "after each stop of any tour, the board shows what the model does" (seed: u32) with scenarios {
  set_time_limit(5m)
  play(() => {
    crew = Crew()
    for corner in [place("Kaku", "Bikaner", 30.3, 78.3), place("Ora", "Sirohi", 23.0, 78.3)] {
      _ = crew.guide.send(Server.villages.add(corner))
    }

    var dice = random.new(seed)
    listed = crew.guide.send(Server.villages.list())
    var tour = Tour { villages: listed.map(it => Village { id: it.id, place: it.place }) }
    tour.expect_on_board()
    has_joins = each(false, true)
    for stops_made in 0..8 {
      tour.drive_to(crew, dice.below(6) + 1)
      for _ in 0..min(2 + stops_made, 6) { tour.type_in(crew, edit dice) }
      for _ in 0..dice.below(3) { tour.tidy_up(crew, edit dice) }
      if has_joins and stops_made >= 2 { tour.regroup(crew, edit dice) }
      if stops_made >= 4 and dice.below(2) == 0 { tour.merge(crew, edit dice) }
      tour.expect_on_board()
    }
  })
}

test "after any merges and joins, each card warns just as the model does" (seed: u32)
    with scenarios, test_tabs {
  set_time_limit(5m)
  play(() => {
    crew = Crew()
    var dice = random.new(seed)
    listed = crew.guide.send(Server.villages.list())
    var tour = Tour { villages: listed.map(it => Village { id: it.id, place: it.place }) }
    var offered = List<List<Int>>()
    for _ in 0..7 {
      tour.drive_to(crew, dice.below(listed.size) + 1)
      offered.push(crew.offered(tour.visits.size))
      for _ in 0..4 { tour.type_in(crew, edit dice) }
    }

    for _ in 0..2 {
      tour.merge(crew, edit dice)
      tour.regroup(crew, edit dice)
      tour.tidy_up(crew, edit dice)
      for i, visit in tour.visits {
        expect crew.cards(visit.id) == offered[i].flat_map(question => tour.card(visit, question))
      }
    }
  })
}
