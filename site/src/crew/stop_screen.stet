// One stop, where the guide records answers to its questions and types in new ones.
import icons { Icon }
import locale
import widgets/dialog
import /src/cards { Offer }
import /src/entries
import /src/stops { StopDetail }
import /src/tour { Stop }
import ../layout { CrewLayout }
import ./entry_views { NewEntryForm, RecordedEntry }

view StopScreen(id: Int) at "/crew/stops/{id}" in CrewLayout {
  live detail = await Server.stops.detail(id)
  live place = @detail.stop.village.place

  <title>"{@place.name}, stop {id}"</title>
  <header>
    <hgroup>
      <h1>{@place.name}</h1>
      <p>"Stop {id} · {@place.district} · {locale.date(@detail.stop.day, :long)}"</p>
    </hgroup>
    <a class="button" href="/crew">"On to the next village" <Icon name={icons.arrow_right}/></a>
  </header>
  if @detail.return_visit is some(later) {
    <p class="alert warning">
      <span>
        "The bus has been back to {@place.name} since, so new entries go in "
        <a href="/crew/stops/{later}">"stop {later}"</a> "."
      </span>
    </p>
  } else if not @detail.is_newest {
    <p class="alert">
      "A later stop has been opened. What you type here is still saved as {@place.name}'s."
    </p>
  }
  <div class="columns" style.--column-width="22rem">
    <Offers detail={@detail}/>
    <OwnQuestions detail={@detail}/>
  </div>
  <p class="alert">
    <span>
      "Before you leave, give the teachers the link to "
      <a href="/villages/{@detail.stop.village.id}">"{@place.name}'s page"</a>
      ". It fills in as the curator approves entries."
    </span>
  </p>
}

view Offers(detail: StopDetail) {
  live answered = detail.offers.count(offer => offer.answers.any(it => not it.is_set_aside))

  <div class="offers stack">
    <hgroup>
      <h2>"From the road behind"</h2>
      if not detail.offers.is_empty() { <p>"{@answered} of {detail.offers.size} answered"</p> }
    </hgroup>
    if detail.offers.is_empty() {
      <p class="empty">"No questions were ready for this village when the stop was opened."</p>
    }
    for i, offer in detail.offers key offer.question.entry.id {
      <OfferCard
        id="offer-{i + 1}"
        offer={offer}
        stop={detail.stop}
        is_open={detail.return_visit is none}
      />
    }
  </div>
}

view OfferCard(offer: Offer, stop: Stop, is_open: Bool, ...article) {
  live question = offer.question.entry
  live home = offer.asked_at.village.place
  live is_own = offer.asked_at.village.id == stop.village.id
  live may_ask = @question.status is :approved and not @is_own
  var is_enlarged = false

  <article class="card stack postcard" ...>
    <div class="row">
      <p class="eyebrow grow">"{@home.name}, {@home.district} asks"</p>
      if @may_ask {
        <button class="ghost small" on.click={@is_enlarged = true}>
          <Icon name={icons.maximize}/>"Show large"
        </button>
      }
    </div>
    <h3 class="question">{@question.words.text}</h3>
    if @may_ask and offer.answered_at is some(earlier) {
      <p class="alert warning">
        "{stop.village.place.name} has already answered this, at stop {earlier}. "
        "Please don't ask it again."
      </p>
    }
    if not offer.also_reaches.is_empty() {
      names = offer.also_reaches.map(it => "{it.place.name} ({it.place.district})")
      <p class="said muted also-reaches">"An answer here also reaches {names.join(", ")}."</p>
    }
    if not offer.answers.is_empty() {
      <ul class="bare stack">
        for answer in offer.answers key answer.entry.id { <RecordedEntry listed={answer}/> }
      </ul>
    }
    if @question.status is not :approved {
      <p class="alert danger">"The curator has taken this question down. Please don't ask it."</p>
    } else if @is_own {
      <p class="alert warning">
        "This turned out to be {@home.name}'s own question. Please don't ask it here."
      </p>
    } else if is_open {
      <NewEntryForm
        label={if offer.answers.is_empty() { "Their answer" } else { "Another answer" }}
        button="Save answer"
        on.add={_ = await Server.entries.answer(stop.id, @question.id, value)}
      />
    }
    if @is_enlarged and @may_ask {
      <dialog.Dialog class="enlarged" aria-label="The question" on.close={@is_enlarged = false}>
        // A dialog scrolls to whatever has the focus, which would otherwise be Close.
        <p class="eyebrow" tabindex="-1" autofocus>"{@home.name} asks"</p>
        <p class="question">{@question.words.text}</p>
        <button on.click={@is_enlarged = false}>"Close"</button>
      </dialog.Dialog>
    }
  </article>
}

view OwnQuestions(detail: StopDetail) {
  <div id="own-questions" class="stack">
    <hgroup>
      <h2>"For the road ahead"</h2>
      <p>"What would they like to ask other villages?"</p>
    </hgroup>
    if detail.return_visit is none {
      <div class="card">
        <NewEntryForm
          label="Their question"
          button="Save question"
          on.add={_ = await Server.entries.ask(detail.stop.id, value)}
        />
      </div>
    } else if detail.own_questions.is_empty() {
      <p class="empty">"No questions were left at this stop."</p>
    }
    <ul class="bare stack">
      for asked in detail.own_questions.reversed() key asked.entry.id {
        <RecordedEntry listed={asked}/>
      }
    </ul>
  </div>
}
