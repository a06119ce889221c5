// The dialog in which a curator merges a copy into the listing to keep.
import calls
import widgets/dialog
import /src/access { Listing }
import /src/villages { Merge }
import ./choice_form { ChoiceForm }
import ./village_forms { options_for }

pub view MergeDialog(merged: Listing, listed: List<Listing>, on.close) {
  var kept_id: Int? = none

  <dialog.AlertDialog aria-label="Merge two listings" on.close={on.close()}>
    if listed.first_where(it => it.id == @kept_id) is some(kept) {
      <Confirmation merged={merged} kept={kept} on.close={on.close()}/>
    } else {
      <h2>"Merge {merged.place.name}"</h2>
      <KeptChoice
        others={listed.filter(it => it.id != merged.id)}
        on.choose={@kept_id = value}
        on.close={on.close()}
      />
    }
  </dialog.AlertDialog>
}

view KeptChoice(others: List<Listing>, on.choose: Int, on.close) {
  var search = ""

  <ChoiceForm
    label="Listing to keep"
    placeholder="Start typing its name"
    options={options_for(others, @search)}
    no_options="No other village was found."
    on.search={@search = value}
    on.choose={on.choose(value)}
    on.close={on.close()}
  >
    <p>"If this is a copy of another village on the list, choose that one."</p>
  </ChoiceForm>
}

view Confirmation(merged: Listing, kept: Listing, on.close) {
  live decision = calls.deciding_on(Merge { merged, kept })

  <h2 tabindex="-1" autofocus>"Merge {merged.place.name} into {kept.place.name}?"</h2>
  <form
    on.submit={
      await Server.villages.merge(@decision.seen)
      await on.close()
    }
  >
    <ListingSummary heading="The copy" listing={merged}/>
    <ListingSummary heading="The listing to keep" listing={kept}/>
    <p>
      "They become one village, with the kept name and position, on the public board too. "
      "Only the latest of their stops will take new entries."
    </p>
    <p class="alert warning">"This can't be undone."</p>
    <footer>
      <button type="button" on.click={on.close()}>"Cancel"</button>
      <button class="danger">"Merge them"</button>
    </footer>
  </form>
}

view ListingSummary(heading: Str, listing: Listing) {
  live place = listing.place

  <div class="listing-summary">
    <small class="eyebrow">{heading}</small>
    <b>"{@place.name}, {@place.district}"</b>
    <small class="muted">{@place.position.in_degrees()}</small>
    for i, earlier in listing.copies key i {
      <small class="muted">"Was also listed as {earlier.name}, {earlier.district}"</small>
    }
  </div>
}
