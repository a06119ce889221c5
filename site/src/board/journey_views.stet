// The ways that the board shows a question's journey.
import locale
import time
import extra/zoomable { Zoomable }
import /share/entry { Words }
import /share/geography { Position, Village }
import /share/turns
import /src/board { JoinedQuestion }
import /src/journeys { Halt, Journey, Teaser }
import ../map/frame { Frame }
import ../map/sketch_map { Marker, SketchMap }
import ../say { say }

// A question with every answer to it.
pub view JourneyCard(journey: Journey) {
  <article class="card stack postcard">
    <Question
      id={journey.id}
      words={journey.question}
      home={journey.home}
      day={journey.day}
      km={if journey.halts.is_empty() { none } else { journey.km }}
    />
    if journey.halts.is_empty() {
      <Riding place_in_line={journey.place_in_line}/>
    } else {
      <ol class="bare road">
        for i, halt in journey.halts key i { <HaltItem halt={halt} question={journey.id}/> }
      </ol>
    }
  </article>
}

// A question with just its latest answer.
pub view JourneyTeaser(journey: Teaser) {
  <article class="card stack postcard">
    <Question
      id={journey.id}
      words={journey.question}
      home={journey.home}
      day={journey.day}
      km={if journey.latest is none { none } else { journey.km }}
    />
    if journey.latest is some(latest) {
      <p class="said excerpt"><b>"{latest.village.place.name}: "</b>{latest.answer.words.text}</p>
      if latest.answer.given_to != journey.id { <GivenTo question={latest.answer.given_to}/> }
      <a class="last" href="/questions/{journey.id}">{say(:answered_by(journey.village_count))}</a>
    } else {
      <Riding class="last" place_in_line={journey.place_in_line}/>
    }
  </article>
}

view Riding(place_in_line: Int?, ...div) {
  <div class="riding" ...>
    <p class="muted">{say(:riding)}</p>
    if place_in_line is some(place) {
      stops = turns.stops_away(place)
      <p class="in-line">
        {say(if stops == 1 { :next_in_line(place) } else { :in_line(place, stops) })}
      </p>
    }
  </div>
}

// `km` is none until the question has an answer.
view Question(id: Int, words: Words, home: Village, day: time.Date, km: Int?) {
  <div class="stack heading">
    <div class="row">
      <a class="eyebrow grow" href="/villages/{home.id}">{say(:asks(home.place.name))}</a>
      if km is some(traveled) { <span class="milestone">{say(:km(traveled))}</span> }
    </div>
    <h3 class="question"><a href="/questions/{id}">{words.text}</a></h3>
    <small class="muted">
      if not words.speaker.is_blank() { "{words.speaker} · " }
      {locale.date(day)}
    </small>
  </div>
}

view HaltItem(halt: Halt, question: Int) {
  <li>
    <div class="row">
      <a class="halt" href="/villages/{halt.village.id}">{halt.village.place.name}</a>
      <small class="muted leg">"{say(:leg(halt.leg_km))} · {locale.date(halt.day)}"</small>
    </div>
    for i, answer in halt.answers key i {
      <Answer words={answer.words}/>
      if answer.given_to != question { <GivenTo question={answer.given_to}/> }
    }
  </li>
}

view GivenTo(question: Int) {
  <small class="given-to"><a href="/questions/{question}">{say(:given_to_another)}</a></small>
}

pub view Answer(words: Words) {
  <p class="said">
    {words.text}
    if not words.speaker.is_blank() { <small class="muted speaker">{words.speaker}</small> }
  </p>
}

pub view JoinedQuestions(joined: [JoinedQuestion]) {
  <section id="joined">
    <hgroup><h2>{say(:joined)}</h2><p>{say(:joined_hint)}</p></hgroup>
    <div class="cards">
      for other in joined {
        <article class="card stack heading">
          <a class="eyebrow" href="/villages/{other.home.id}">
            {say(:asks(other.home.place.name))}
          </a>
          <h3 class="question"><a href="/questions/{other.id}">{other.text}</a></h3>
        </article>
      }
    </div>
  </section>
}

pub view JourneyMap(home: Village, reached: [Village], journeys: [Journey]) {
  live markers = reached.map(it => marker(it)) + [marker(home, is_home: true)]

  <figure class="beside">
    <Zoomable class="map-frame" label={say(:journey_map)}>
      <SketchMap
        aria-label={say(:journey_map)}
        shown={Frame.around(@markers.map(it => it.position))}
        markers={@markers}
        routes={journeys.map(it => route_of(it))}
      />
    </Zoomable>
    <figcaption><small class="muted">{say(:measured)}</small></figcaption>
  </figure>
}

// Returns each village once. It can have two halts, if it answered under two names that have been
// merged, or answered two questions that have been joined.
pub fn reached_by(journey: Journey) -> List<Village> {
  Map.of(journey.halts, halt => (halt.village.id, halt.village)).values()
}

pub fn marker(village: Village, is_home: Bool = false) -> Marker {
  Marker { name: village.place.name, position: village.place.position, is_home }
}

fn route_of(journey: Journey) -> List<Position> {
  [journey.home.place.position] + journey.halts.map(halt => halt.village.place.position)
}
