// The crew's list of villages.
import fields
import icons { Icon }
import extra/data_table { column }
import /src/account
import /src/villages
import ../layout { CrewLayout }
import ./crew_table { CrewTable }
import ./merge_dialog { MergeDialog }
import ./village_forms { NewVillage, VillageEditor }

data Line { id: Int, name: Text, district: Text, position: Text }

Line is fields.Fields

view VillagesScreen() at "/crew/villages" in CrewLayout {
  live me = await Server.account.me()
  live listed = await Server.villages.list()
  live lines = @listed.map(it => Line {
    id: it.id,
    name: it.place.name,
    district: it.place.district,
    position: it.place.position.in_degrees(),
  })

  live columns = [
    column("name", "Village"),
    column("district", "District", filter: true),
    column("position", "Position", sortable: false),
    data_table.actions_column("Actions", width: 170),
  ]
  var is_adding = false
  var editing_id: Int? = none
  var merging_id: Int? = none

  <title>"Villages"</title>
  <header>
    <hgroup>
      <h1>"Villages"</h1>
      <p>"A village appears on the public board once one of its entries is approved."</p>
    </hgroup>
    <button class="primary" on.click={@is_adding = true}>
      <Icon name={icons.plus}/>"Add a village"
    </button>
  </header>
  <CrewTable
    rows={@lines}
    id_of={it => it.id}
    columns={@columns}
    sort_by="name"
    label="Villages"
    empty="No villages have been added yet."
  >
    view cell(line, field, text) {
      if field != "actions" {
        {text}
      } else if @me.is_curator {
        <button class="ghost small" aria-label="Edit {line.name}" on.click={@editing_id = line.id}>
          "Edit"
        </button>
        <button class="ghost small" aria-label="Merge {line.name}" on.click={@merging_id = line.id}>
          "Merge"
        </button>
      }
    }
  </CrewTable>
  if @is_adding {
    <NewVillage listed={@listed} on.close={@is_adding = false} on.add={@is_adding = false}/>
  }
  if @listed.first_where(it => it.id == @editing_id) is some(village) {
    <VillageEditor village={village} on.close={@editing_id = none}/>
  }
  if @listed.first_where(it => it.id == @merging_id) is some(merged) {
    <MergeDialog merged={merged} listed={@listed} on.close={@merging_id = none}/>
  }
}
