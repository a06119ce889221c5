// The dialogs that add a village and correct one, and the options for picking one.
import editing { Draft }
import widgets/combobox
import widgets/dialog
import /share/geography { Place, Position }
import /share/searching
import /src/access { Listing }
import /src/villages
import ../layout { Field }
import ../map/frame { Point }
import ../map/rajasthan
import ../map/sketch_map { Marker, SketchMap }

// A village is also found by the name of a copy that was merged into it.
pub fn options_for(listed: [Listing], search: Str) -> List<combobox.Option> {
  listed
    .filter(
      it => ([it.place] + it.copies).any(place => searching.finds_place(search, label(place)))
    )
    .map(option_for)
    .sorted_by(it => it.label[..])
}

pub fn option_for(village: Listing) -> combobox.Option {
  combobox.Option { value: "{village.id}", label: label(village.place) }
}

fn label(place: Place) -> Text { "{place.name}, {place.district}" }

pub view NewVillage(listed: List<Listing>, on.close, on.add: Int) {
  var draft = Draft<Place>.blank()

  <dialog.AlertDialog class="village-dialog" aria-label="New village" on.close={on.close()}>
    <h2>"New village"</h2>
    <form
      edits={edit @draft}
      key={1}
      on.submit={
        id = await Server.villages.add(form)
        await on.add(id)
      }
    >
      <PlaceFields place={edit @draft}/>
      if @draft.position.value() is some(pin) { <ListedNearby pin={pin} listed={listed}/> }
      <footer>
        <button type="button" on.click={on.close()}>"Cancel"</button>
        <button class="primary">"Save village"</button>
      </footer>
    </form>
  </dialog.AlertDialog>
}

// A fingertip covers about this much of the map on a phone.
const nearby_km = 30

// Only a person can tell that two spellings are the same village.
view ListedNearby(pin: Position, listed: List<Listing>) {
  live nearby = listed
    .map(it => (geography.km_between(pin, it.place.position), copy it))
    .filter(it => it.0 <= nearby_km)
    .sorted_by(it => it.0)

  if not @nearby.is_empty() {
    <div class="alert warning nearby" role="status">
      <div>
        "These are listed nearby. If yours is one of them, cancel and use that one. A village that's listed twice can be offered its own questions."
        <ul>
          for (km, village) in @nearby[..min(3, @nearby.size)] key village.id {
            <li>"{village.place.name}, {village.place.district} ({km} km away)"</li>
          }
        </ul>
      </div>
    </div>
  }
}

pub view VillageEditor(village: Listing, on.close) {
  var draft = Draft.of(village.place)

  <dialog.AlertDialog class="village-dialog" aria-label="Edit a village" on.close={on.close()}>
    <h2>"Edit {village.place.name}"</h2>
    <form
      edits={edit @draft}
      key={village.id}
      on.submit={
        await Server.villages.correct(village.id, form)
        on.close()
      }
    >
      <PlaceFields place={edit @draft}/>
      <footer>
        <button type="button" on.click={on.close()}>"Cancel"</button>
        <button class="primary">"Save village"</button>
      </footer>
    </form>
  </dialog.AlertDialog>
}

view PlaceFields(edit place: Draft<Place>) {
  live typed = @place.district.text()
  live districts =
    rajasthan.districts.map(it => it.name).filter(it => searching.finds_place(@typed, it)).sorted()

  <div class="columns" style.--column-width="15rem">
    <div class="stack">
      <Field label="Name" value={edit @place.name} required autofocus/>
      <div>
        <label>
          "District"
          <combobox.Combobox
            text={@typed}
            options={@districts}
            form-part={edit @place.district}
            on.input={editing.enter(edit @place.district, value)}
            on.pick={editing.enter(edit @place.district, value)}
          >
            view row(district) { {district} }
          </combobox.Combobox>
        </label>
      </div>
      <p class="muted">"Tap the map where the village is, or copy these from a phone's map."</p>
      <Field label="Latitude" inputmode="decimal" value={edit @place.position.latitude} required/>
      <Field label="Longitude" inputmode="decimal" value={edit @place.position.longitude} required/>
    </div>
    <div class="wide pin-map"><PinMap place={edit @place}/></div>
  </div>
}

// On a phone, the dialog's margin, border and padding take 44 pixels on each side of the map. The
// rest allows for a scroll bar.
const dialog_margins = 2 * 44 + 18

view PinMap(edit place: Draft<Place>) {
  live pin: List<Marker> = match @place.position.value() {
    some(position) => [Marker { name: @place.name.text(), position, is_home: true }]
    none => []
  }

  <SketchMap
    aria-label="Where the village is"
    shown={frame.whole_state}
    markers={@pin}
    margins={dialog_margins}
    on.click={
      zoom = frame.width / event.width
      tapped = frame.whole_state.position(Point { x: event.x * zoom, y: event.y * zoom })
      if tapped is some(position) { @place.position.set(position) }
    }
  />
}
