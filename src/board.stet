// The public board. Anyone may call these queries, so each starts from `access.published`, and
// reads nothing else but where a copy's link leads. board_proofs.stet proves that.
import calls
import fields
import time
import server/backend { User }
import ../share/entry { Words }
import ../share/geography { Village }
import ../share/searching { Phrase, SearchText }
import ./access { PublicEntry }
import ./board_line
import ./brief
import ./journeys { Journey, Teaser }
import ./paging { Paging }
import ./state { State }

pub data Totals { questions: Int, answers: Int, km: Int }

pub spec fn on_board(db: State) -> [PublicEntry] { journeys.in_travel_order(access.published(db)) }

// Every query claims that it gives this place, and board_proofs.stet proves that it's the right
// one.
spec fn place_in_line_of(db: State, question: Int) -> Int? {
  board_line.places(on_board(db)).get(question)
}

spec fn questions_from(db: State, village: Int) -> [PublicEntry] {
  on_board(db).filter(it => it.kind is :question and it.village.id == village)
}

spec fn has_right_counts(totals: Totals, db: State, village: Int) -> Bool {
  asked = questions_from(db, village)
  totals.questions == asked.size
    and totals.answers == on_board(db).count(it => asked.any(question => it.reaches(question)))
}

fn asked_by(in_order: [PublicEntry], village: Int) -> List<PublicEntry> {
  in_order.filter(it => it.kind is :question and it.village.id == village)
}

// An answer counts once, even if it reaches several of these questions.
fn received_count(in_order: [PublicEntry], asked: [PublicEntry]) -> Int {
  in_order.count(it => asked.any(question => it.reaches(question)))
}

// ## The whole tour

// `route` has each public stop's village, in order, and `villages` has each of those once.
pub data Overview {
  totals: Totals,
  route: List<Village>,
  villages: List<Village>,
  farthest: List<Teaser>,
  unanswered: List<Teaser>,
}

export query overview(_user: User?, db: State) -> Overview by anyone {
  claim succeeds
    and result.totals.questions == access.published(db).count(it => it.kind is :question)
    and result.totals.answers == access.published(db).count(it => it.kind is :answer(_))
    and result.totals.km == journeys.teasers(on_board(db)).sum(it => it.km)
  claim succeeds
    and every it in result.unanswered { it.place_in_line == place_in_line_of(db, it.id) }
  claim succeeds and every it in result.farthest { it.place_in_line == place_in_line_of(db, it.id) }

  in_order = journeys.in_travel_order(access.published(db))
  asked = journeys.teasers(in_order)
  prove every it in asked { it.place_in_line == place_in_line_of(db, it.id) }
  route = Map.of(in_order, it => (it.stop, it.village)).values()
  farthest = asked.filter(it => it.latest is not none).sorted_by(it => -it.km)
  unanswered = asked.filter(it => it.latest is none).reversed()
  prove every it in farthest { it.place_in_line == place_in_line_of(db, it.id) }
  prove every it in unanswered { it.place_in_line == place_in_line_of(db, it.id) }
  Overview {
    totals: Totals {
      questions: asked.size,
      answers: in_order.count(it => it.kind is :answer(_)),
      km: asked.sum(it => it.km),
    },
    route,
    villages: each_once(route),
    farthest: first_few(farthest),
    unanswered: first_few(unanswered),
  }
}

fn first_few(asked: [Teaser]) -> List<Teaser> {
  claim every shown in result {
    any it in asked { identical(it, shown) }
  }

  asked[..min(3, asked.size)]
}

fn each_once(listed: [Village]) -> List<Village> { Map.of(listed, it => (it.id, it)).values() }

// ## Questions

pub data QuestionPage { journeys: List<Teaser>, paging: Paging }

export query questions(
  _user: User?,
  db: State,
  search: SearchText,
  page: Int,
) -> QuestionPage by anyone {
  claim succeeds and every it in result.journeys { it.place_in_line == place_in_line_of(db, it.id) }

  wanted = Phrase(search)
  in_order = journeys.in_travel_order(access.published(db))
  answers = in_order.filter(it => it.kind is :answer(_) and wanted.is_in(it.words.text))
  found = in_order.filter(it => it.kind is :question and mentions(it, answers, wanted)).reversed()
  shown = Paging(found.size, page)
  places = board_line.places(in_order)
  QuestionPage {
    journeys: shown.part_of(found).map(asked => Teaser(journeys.of(asked, in_order, places))),
    paging: shown,
  }
}

fn mentions(asked: PublicEntry, answers_found: [PublicEntry], search: Phrase) -> Bool {
  search.is_in("{asked.words.text} {asked.village.place.name}")
    or answers_found.any(it => it.reaches(asked))
}

pub data JoinedQuestion { key id: Int, text: Text, home: Village }

// `joined` has the rest of the question's group, oldest first.
pub data QuestionDetail { journey: Journey, joined: List<JoinedQuestion> }

export query question(_user: User?, db: State, id: Int) -> QuestionDetail by anyone {
  claim succeeds
    == (db.entries.row(id) is some(saved) and saved.kind is :question and saved.status is :approved)
  claim if succeeds {
    any it in on_board(db) {
      it.id == id and journeys.is_journey_of(result.journey, it, on_board(db))
    }
  }

  claim if succeeds { result.journey.place_in_line == place_in_line_of(db, id) }

  in_order = journeys.in_travel_order(access.published(db))
  asked = in_order.first_where(it => it.id == id and it.kind is :question)
    else fail calls.not_found("That question isn't on the board.")
  others = in_order.filter(it => it.kind is :question and it.group == asked.group and it.id != id)
  QuestionDetail {
    journey: journeys.of(asked, in_order, board_line.places(in_order)),
    joined: others.map(it => JoinedQuestion { id: it.id, text: it.words.text, home: it.village }),
  }
}

// ## Villages

pub data VillageLine { id: Int, name: Text, district: Text, totals: Totals }

pub Totals is fields.Fields
pub VillageLine is fields.Fields

export query villages(_user: User?, db: State) -> List<VillageLine> by anyone {
  claim succeeds and every line in result {
    has_right_counts(line.totals, db, line.id)
      and line.totals.km
        == journeys.teasers(on_board(db)).filter(it => it.home.id == line.id).sum(it => it.km)
  }

  published = access.published(db)
  in_order = journeys.in_travel_order(published)
  everyones = journeys.teasers(in_order)
  each_once(published.map(it => it.village)).map(home => {
    asked = asked_by(in_order, home.id)
    VillageLine {
      id: home.id,
      name: home.place.name,
      district: home.place.district,
      totals: Totals {
        questions: asked.size,
        answers: received_count(in_order, asked),
        km: everyones.filter(it => it.home.id == home.id).sum(it => it.km),
      },
    }
  })
}

// Another village's question, with the answers that this village gave to it.
pub data Told { key id: Int, question: Words, home: Village, answers: List<Words> }

// `reached` has the villages that answered its questions.
pub data VillagePage {
  village: Village,
  visits: List<time.Date>,
  totals: Totals,
  asked: List<Journey>,
  reached: List<Village>,
  answered: List<Told>,
}

// A copy's id gets the page of the village that it was merged into.
export query village(_user: User?, db: State, id: Int) -> VillagePage by anyone {
  claim succeeds == any entry: Int {
    brief.is_public(db, entry)
      and db.entries.row(entry) is some(saved)
      and brief.is_same_village(db, saved.village, id)
  }

  claim if succeeds {
    result.village.id == brief.kept_listing(db, id)
      and has_right_counts(result.totals, db, result.village.id)
      and result.totals.km == result.asked.sum(it => it.km)
  }

  claim if succeeds {
    sent = questions_from(db, result.village.id)
    result.asked.size == sent.size and every i, journey in result.asked {
      journeys.is_journey_of(journey, sent[i], on_board(db))
    }
  }

  claim if succeeds {
    every it in result.asked { it.place_in_line == place_in_line_of(db, it.id) }
  }

  in_order = journeys.in_travel_order(access.published(db))
  kept = db.kept_listing(id)
  own = in_order.filter(it => it.village.id == kept)
  first = own.first() else fail calls.not_found(
    "Nothing from that village is on the board yet. Please look again in a few days."
  )
  own_questions = asked_by(in_order, kept)
  prove identical(in_order, on_board(db)) and identical(own_questions, questions_from(db, kept))
  prove first.village.id == kept
  places = board_line.places(in_order)
  asked = own_questions.map(it => journeys.of(it, in_order, places))
  VillagePage {
    village: first.village,
    visits: Map.of(own, it => (it.day, it.day)).values(),
    totals: Totals {
      questions: asked.size,
      answers: received_count(in_order, own_questions),
      km: asked.sum(it => it.km),
    },
    asked,
    reached: each_once(asked.flat_map(it => it.halts.map(halt => halt.village))),
    answered: in_order.filter_map(it => told(it, own)),
  }
}

fn told(asked: PublicEntry, own: [PublicEntry]) -> Told? {
  answers = own.filter(it => it.kind == :answer(asked.id)).map(it => it.words)
  if answers.is_empty() { return none }
  Told { id: asked.id, question: asked.words, home: asked.village, answers }
}
