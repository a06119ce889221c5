// The approved questions, in the order that they'll get their turn.
import extra/data_table { DataTable, column }
import /src/line
import ../layout { CrewLayout }

view LineScreen() at "/crew/line" in CrewLayout {
  live questions = await Server.line.list()
  live columns = [
    column("text", "Question", cell_class: "wrap"),
    column("village", "From"),
    column("turn", "Turn"),
    column("answers", "Answers"),
    column("days_waited", "Days waited"),
    column("times_offered", "Times offered"),
  ]
  live table = data_table.table(@questions, it => "{it.id}", @columns, default_sort: "turn")

  <title>"Up next"</title>
  <hgroup>
    <h1>"Up next"</h1>
    <p>
      "Questions with the fewest answers go first, and then those that have waited longest. "
      "A village skips its own, and any that it has answered."
    </p>
  </hgroup>
  <DataTable
    table={@table}
    label="Questions"
    empty="Questions join the line when they're approved."
  />
}
