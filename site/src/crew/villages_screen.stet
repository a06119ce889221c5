// The crew's list of villages.
import ../../../src/villages
import ../layout { CrewLayout }

view VillagesScreen() at "/crew/villages" in CrewLayout {
  live listed = await Server.villages.list()

  <title>"Villages"</title>
  <h1>"Villages"</h1>
  <ul class="list">
    for village in @listed { <li>"{village.place.name}, {village.place.district}"</li> }
  </ul>
}
