// The dialog in which a curator joins a question with another that asks the same thing.
import calls
import widgets/combobox
import widgets/dialog
import widgets/toasts
import /share/searching { EveryWord }
import /src/groups { Join, Member, Side }
import ./choice_form { ChoiceForm }

pub view JoinDialog(question: Int, on.close) {
  live listed = Server.groups.list()
  var other_id: Int? = none

  <dialog.AlertDialog class="join-dialog" aria-label="Join two questions" on.close={on.close()}>
    if @listed is some(groups) {
      first = side_of(groups, question)
      if @other_id is some(other) {
        <Confirmation join={Join { first, second: side_of(groups, other) }} on.close={on.close()}/>
      } else {
        <OtherChoice
          first={first}
          others={groups.filter(it => it != first.members).flat_map(it => it)}
          on.choose={@other_id = value}
          on.close={on.close()}
        />
      }
    } else {
      <p class="muted">"Fetching the questions…"</p>
    }
  </dialog.AlertDialog>
}

// It has no members if the question has been taken down.
fn side_of(groups: [List<Member>], question: Int) -> Side {
  Side {
    question,
    members: groups.first_where(it => it.any(member => member.id == question)) else [],
  }
}

data Searchable { option: combobox.Option, folded: Text }

fn searchable(member: Member) -> Searchable {
  label: Text = "{member.village}, {member.district}: {member.text}"
  Searchable {
    option: combobox.Option { value: "{member.id}", label },
    folded: searching.folded(label),
  }
}

view OtherChoice(first: Side, others: List<Member>, on.choose: Int, on.close) {
  var search = ""
  live candidates = others.map(searchable)
  live wanted = EveryWord(@search)
  live options = @candidates.filter(it => @wanted.is_in_folded(it.folded)).map(it => it.option)

  <h2>"Join with another question"</h2>
  <ChoiceForm
    label="Question that asks the same thing"
    placeholder="Search its words or village"
    options={@options}
    no_options="No other approved question was found."
    on.search={@search = value}
    on.choose={on.choose(value)}
    on.close={on.close()}
  >
    <Members side={first}/>
  </ChoiceForm>
}

view Confirmation(join: Join, on.close) {
  live decision = calls.deciding_on(join)

  <h2 tabindex="-1" autofocus>"Join these questions?"</h2>
  <form
    on.submit={
      await Server.groups.join(@decision.seen)
      toasts.show("The questions are joined.", kind: :success, duration: 2s)
      await on.close()
    }
  >
    <Members side={join.first}/>
    <Members side={join.second}/>
    <p>
      "An answer to any of them will reach those that other villages asked before it, on the public board too. "
      "None can be reworded while it's joined. You can separate one under Up next."
    </p>
    <footer>
      <button type="button" on.click={on.close()}>"Cancel"</button>
      <button class="primary">"Join them"</button>
    </footer>
  </form>
}

view Members(side: Side) {
  if side.members.is_empty() {
    <p class="alert warning">"This question has been taken down, so it can't be joined."</p>
  } else {
    <ul class="bare members">
      for member in side.members {
        <li>
          <small class="eyebrow">"{member.village}, {member.district} asks"</small>
          <b class="said">{member.text}</b>
        </li>
      }
    </ul>
  }
}
