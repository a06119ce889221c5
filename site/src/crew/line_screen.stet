// The approved questions, in the order that they'll get their turn.
import extra/data_table { column }
import /src/line
import ../layout { CrewLayout }
import ./crew_table { CrewTable }

view LineScreen() at "/crew/line" in CrewLayout {
  live questions = await Server.line.list()
  live columns = [
    column("text", "Question", cell_class: "wrap"),
    column("village", "From"),
    column("turn", "Turn"),
    column("answers", "Answers"),
    column("days_waited", "Days waited"),
    column("times_offered", "Times offered"),
  ]

  <title>"Up next"</title>
  <hgroup>
    <h1>"Up next"</h1>
    <p>
      "Questions with the fewest answers go first, and then those that have waited longest. "
      "A village skips its own, and any that it has answered."
    </p>
  </hgroup>
  <CrewTable
    rows={@questions}
    id_of={it => it.id}
    columns={@columns}
    sort_by="turn"
    label="Questions"
    empty="Questions join the line when they're approved."
  />
}
