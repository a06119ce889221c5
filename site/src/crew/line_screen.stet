// The approved questions, in the order that they'll get their turn.
import extra/data_table { FilterOption, column }
import /src/line
import ../layout { CrewLayout }
import ./crew_table { CrewTable }

view LineScreen() at "/crew/line" in CrewLayout {
  live questions = await Server.line.list()
  live group_count = @questions.filter_map(it => it.group).max() else 0
  live groups = List.filled_by(@group_count, i => FilterOption { value: "{i + 1}", label: "Group {i + 1}" })
  live columns = [
    column("text", "Question", cell_class: "wrap"),
    column("village", "From"),
    column("group", "Joined", filter: true, options: @groups),
    column("turn", "Turn"),
    column("answers", "Answers"),
    column("days_waited", "Days waited"),
    column("times_offered", "Times offered"),
  ].filter(it => it.field != "group" or @group_count > 0)

  <title>"Up next"</title>
  <hgroup>
    <h1>"Up next"</h1>
    <p>
      "Questions with the fewest answers go first, and then those that have waited longest. "
      "A village skips its own, any that it has answered, and all that are joined with those. "
      "A stop gets only one question from a group."
    </p>
  </hgroup>
  <CrewTable
    rows={@questions}
    id_of={it => it.id}
    columns={@columns}
    sort_by="turn"
    label="Questions"
    empty="Questions join the line when they're approved."
  >
    view cell(question, field, text) {
      if field != "group" {
        {text}
      } else if question.group is some(number) {
        <span class="badge hue-{number % 6 + 1}">"Group {number}"</span>
      }
    }
  </CrewTable>
}
