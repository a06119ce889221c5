// Every public question, and one question's journey.
import /share/searching { SearchText }
import /src/board
import ../pager { Pager }
import ../say { say }
import ./board_layout { BoardLayout }
import ./journey_views { JoinedQuestions, JourneyCard, JourneyMap, JourneyTeaser, reached_by }

view QuestionList(edit search: SearchText = "", edit page: Int = 1) at "/questions" in BoardLayout {
  live found = await Server.board.questions(@search, @page)

  <title>{say(:questions)}</title>
  <header>
    <h1>{say(:questions)}</h1>
    <input
      class="search"
      type="search"
      aria-label={say(:search)}
      placeholder={say(:search)}
      value={edit @search}
      on.input={@page = 1}
    />
  </header>
  if @found.journeys.is_empty() { <p class="empty">{say(:no_questions)}</p> }
  <div class="cards">
    for journey in @found.journeys { <JourneyTeaser journey={journey}/> }
  </div>
  <Pager paging={@found.paging} on.turn={@page = value}/>
}

view QuestionScreen(id: Int) at "/questions/{id}" in BoardLayout {
  live shown = await Server.board.question(id)
  live journey = @shown.journey

  <title>{@journey.question.text}</title>
  <h1>{say(:question_from(@journey.home.place.name))}</h1>
  <div class="columns" style.--column-width="22rem">
    <JourneyCard journey={@journey}/>
    <JourneyMap home={@journey.home} reached={reached_by(@journey)} journeys={[@journey]}/>
  </div>
  if not @shown.joined.is_empty() { <JoinedQuestions joined={@shown.joined}/> }
}
