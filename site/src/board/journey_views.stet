// The ways that the board shows a question's journey.
import locale
import extra/zoomable { Zoomable }
import /share/entry { Words }
import /share/geography { Position, Village }
import /src/journeys { Halt, Journey }
import ../map/frame { Frame }
import ../map/sketch_map { Marker, SketchMap }
import ../say { say }

// A question with every answer to it.
pub view JourneyCard(journey: Journey) {
  <article class="card stack postcard">
    <Question journey={journey}/>
    if journey.halts.is_empty() {
      <p class="muted">{say(:riding)}</p>
    } else {
      <ol class="bare road">
        for i, halt in journey.halts key i { <HaltItem halt={halt}/> }
      </ol>
    }
  </article>
}

// A question with just its latest answer.
pub view JourneyTeaser(journey: Journey) {
  <article class="card stack postcard">
    <Question journey={journey}/>
    if journey.halts.last() is some(halt) {
      if halt.answers.last() is some(answer) {
        <p class="said excerpt"><b>"{halt.village.place.name}: "</b>{answer.text}</p>
      }
      <a class="last" href="/questions/{journey.id}">
        {say(:answered_by(reached_by(journey).size))}
      </a>
    } else {
      <p class="muted last">{say(:riding)}</p>
    }
  </article>
}

view Question(journey: Journey) {
  <div class="stack heading">
    <div class="row">
      <a class="eyebrow grow" href="/villages/{journey.home.id}">
        {say(:asks(journey.home.place.name))}
      </a>
      if not journey.halts.is_empty() { <span class="milestone">{say(:km(journey.km))}</span> }
    </div>
    <h3 class="question"><a href="/questions/{journey.id}">{journey.question.text}</a></h3>
    <small class="muted">
      if not journey.question.speaker.is_blank() { "{journey.question.speaker} · " }
      {locale.date(journey.day)}
    </small>
  </div>
}

view HaltItem(halt: Halt) {
  <li>
    <div class="row">
      <a class="halt" href="/villages/{halt.village.id}">{halt.village.place.name}</a>
      <small class="muted leg">"{say(:leg(halt.leg_km))} · {locale.date(halt.day)}"</small>
    </div>
    for i, answer in halt.answers key i { <Answer words={answer}/> }
  </li>
}

pub view Answer(words: Words) {
  <p class="said">
    {words.text}
    if not words.speaker.is_blank() { <small class="muted speaker">{words.speaker}</small> }
  </p>
}

pub view JourneyMap(home: Village, reached: [Village], journeys: [Journey]) {
  live markers = reached.map(it => marker(it)) + [marker(home, is_home: true)]

  <figure class="beside">
    <Zoomable class="map-frame" label={say(:journey_map)}>
      <SketchMap
        aria-label={say(:journey_map)}
        shown={Frame.around(@markers.map(it => it.position))}
        markers={@markers}
        routes={journeys.map(it => route_of(it))}
      />
    </Zoomable>
    <figcaption><small class="muted">{say(:measured)}</small></figcaption>
  </figure>
}

// A village has two halts if it answered under two names.
pub fn reached_by(journey: Journey) -> List<Village> {
  Map.of(journey.halts, halt => (halt.village.id, halt.village)).values()
}

pub fn marker(village: Village, is_home: Bool = false) -> Marker {
  Marker { name: village.place.name, position: village.place.position, is_home }
}

fn route_of(journey: Journey) -> List<Position> {
  [journey.home.place.position] + journey.halts.map(halt => halt.village.place.position)
}
