// The public board. Anyone may call these queries, so each starts from `access.published`, and
// reads nothing else but where a copy's link leads. board_proofs.stet proves that.
import calls
import fields
import time
import server/backend { User }
import ../share/geography { Village }
import ../share/searching { Search, SearchText }
import ./access
import ./brief
import ./journeys { Journey }
import ./paging { Paging }
import ./state { State }

pub data Totals { questions: Int, answers: Int, km: Int }

spec fn adds_up(totals: Totals, asked: [Journey]) -> Bool {
  totals.questions == asked.size
    and totals.answers == asked.sum(journey => journeys.answer_count(journey))
    and totals.km == asked.sum(journey => journey.km)
}

spec fn journeys_from(db: State, village: Int) -> [Journey] {
  journeys.all(access.published(db)).filter(it => it.home.id == village)
}

fn Totals.new(asked: [Journey]) -> Totals {
  claim adds_up(result, asked)

  Totals {
    questions: asked.size,
    answers: asked.sum(it => it.halts.sum(halt => halt.answers.size)),
    km: asked.sum(it => it.km),
  }
}

// ## The whole tour

// `route` has each public stop's village, in order, and `villages` has each of those once.
pub data Overview {
  totals: Totals,
  route: List<Village>,
  villages: List<Village>,
  farthest: List<Journey>,
  unanswered: List<Journey>,
}

export query overview(_user: User?, db: State) -> Overview by anyone {
  claim succeeds
    and result.totals.questions == access.published(db).count(it => it.kind is :question)
    and result.totals.answers == access.published(db).count(it => it.kind is :answer(_))
    and result.totals.km == journeys.all(access.published(db)).sum(it => it.km)

  published = access.published(db)
  asked = journeys.all(published)
  route = Map.of(published.sorted_by(it => it.stop), it => (it.stop, it.village)).values()
  Overview {
    totals: Totals(asked),
    route,
    villages: each_once(route),
    farthest: first_few(asked.filter(it => not it.halts.is_empty()).sorted_by(it => -it.km)),
    unanswered: first_few(asked.filter(it => it.halts.is_empty()).reversed()),
  }
}

fn first_few(asked: [Journey]) -> List<Journey> { asked[..min(3, asked.size)] }

fn each_once(listed: [Village]) -> List<Village> { Map.of(listed, it => (it.id, it)).values() }

// ## Questions

pub data QuestionPage { journeys: List<Journey>, paging: Paging }

export query questions(
  _user: User?,
  db: State,
  search: SearchText,
  page: Int,
) -> QuestionPage by anyone {
  wanted = Search(search)
  found = journeys.all(access.published(db)).filter(it => mentions(it, wanted)).reversed()
  shown = Paging(found.size, page)
  QuestionPage { journeys: shown.part_of(found), paging: shown }
}

fn mentions(journey: Journey, search: Search) -> Bool {
  search.is_in("{journey.question.text} {journey.home.place.name}")
    or journey.halts.any(halt => halt.answers.any(it => search.is_in(it.text)))
}

export query question(_user: User?, db: State, id: Int) -> Journey by anyone {
  claim succeeds
    == (db.entries.row(id) is some(saved) and saved.kind is :question and saved.status is :approved)
  claim if succeeds {
    result.id == id and any it in journeys.all(access.published(db)) { identical(it, result) }
  }

  journeys.all(access.published(db)).first_where(it => it.id == id)
    else fail calls.not_found("That question isn't on the board.")
}

// ## Villages

pub data VillageLine { id: Int, name: Text, district: Text, totals: Totals }

pub Totals is fields.Fields
pub VillageLine is fields.Fields

export query villages(_user: User?, db: State) -> List<VillageLine> by anyone {
  claim succeeds and every line in result { adds_up(line.totals, journeys_from(db, line.id)) }

  published = access.published(db)
  asked = journeys.all(published)
  each_once(published.map(it => it.village)).map(home => VillageLine {
    id: home.id,
    name: home.place.name,
    district: home.place.district,
    totals: Totals(asked.filter(it => it.home.id == home.id)),
  })
}

// `reached` has the villages that answered its questions, and `answered` the questions that it
// answered for others.
pub data VillagePage {
  village: Village,
  visits: List<time.Date>,
  totals: Totals,
  asked: List<Journey>,
  reached: List<Village>,
  answered: List<Journey>,
}

// A copy's id gets the page of the village that it was merged into.
export query village(_user: User?, db: State, id: Int) -> VillagePage by anyone {
  claim succeeds == any entry: Int {
    brief.is_public(db, entry)
      and db.entries.row(entry) is some(saved)
      and brief.is_same_village(db, saved.village, id)
  }

  claim if succeeds {
    result.village.id == brief.kept_listing(db, id)
      and identical(result.asked, journeys_from(db, result.village.id))
      and adds_up(result.totals, result.asked)
  }

  published = access.published(db)
  kept = db.kept_listing(id)
  own = published.filter(it => it.village.id == kept)
  first = own.first() else fail calls.not_found(
    "Nothing from that village is on the board yet. Please look again in a few days."
  )
  everyones = journeys.all(published)
  asked = everyones.filter(it => it.home.id == kept)
  VillagePage {
    village: first.village,
    visits: Map.of(own.sorted_by(it => it.stop), it => (it.day, it.day)).values(),
    totals: Totals(asked),
    asked,
    reached: each_once(asked.flat_map(it => it.halts.map(halt => halt.village))),
    answered: everyones.filter(it => it.halts.any(halt => halt.village.id == kept)),
  }
}
