// The approved questions, in the order that they'll get their turn.
import extra/data_table { FilterOption, column }
import widgets/dialog
import /src/account
import /src/groups
import /src/line { WaitingQuestion }
import ../layout { CrewLayout }
import ./crew_table { CrewTable }
import ./join_dialog { JoinDialog }

view LineScreen() at "/crew/line" in CrewLayout {
  live me = await Server.account.me()
  live questions = await Server.line.list()
  live group_count = @questions.filter_map(it => it.group).max() else 0
  live groups =
    List.filled_by(@group_count, i => FilterOption { value: "{i + 1}", label: "Group {i + 1}" })
  live columns = [
    column("text", "Question", cell_class: "wrap"),
    column("village", "From"),
    column("group", "Joined", filter: true, options: @groups),
    column("turn", "Turn"),
    column("answers", "Answers"),
    column("days_waited", "Days waited"),
    column("times_offered", "Times offered"),
    data_table.actions_column("Actions", width: 190),
  ].filter(it => if it.is_actions {
    @me.is_curator
  } else {
    it.field != "group" or @group_count > 0
  })

  var joining_id: Int? = none

  <title>"Up next"</title>
  <hgroup>
    <h1>"Up next"</h1>
    <p>
      "Questions with the fewest answers go first, and then those that have waited longest. "
      "A village skips its own, any that it has answered, and all that are joined with those. "
      "A stop gets only one question from a group."
    </p>
  </hgroup>
  <CrewTable
    rows={@questions}
    id_of={it => it.id}
    columns={@columns}
    sort_by="turn"
    label="Questions"
    empty="Questions join the line when they're approved."
  >
    view cell(question, field, text) {
      if field == "actions" {
        <Actions question={question} on.join={@joining_id = question.id}/>
      } else if field != "group" {
        {text}
      } else if question.group is some(number) {
        <span class="badge hue-{number % 6 + 1}">"Group {number}"</span>
      }
    }
  </CrewTable>
  if @joining_id is some(id) {
    <JoinDialog question={id} on.close={@joining_id = none}/>
  }
}

view Actions(question: WaitingQuestion, on.join) {
  <button class="ghost small" aria-label="Join {question.text}" on.click={on.join()}>"Join"</button>
  if question.group is not none {
    <button
      class="ghost small"
      aria-label="Separate {question.text}"
      on.click={
        if await dialog.confirm(
          "Separate {question.village}'s question from its group?",
          detail: question.text,
          accept: "Separate it",
        ) {
          await Server.groups.separate(question.id)
        }
      }
    >
      "Separate"
    </button>
  }
}
