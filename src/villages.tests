import server/scenarios { anonymous }
import ../share/geography { Latitude, Longitude, PlaceName, Position }
import ./main { play }
import ./people { invited }

pub fn place(
  name: PlaceName,
  district: PlaceName,
  latitude: Latitude,
  longitude: Longitude,
) -> Place {
  Place { name, district, position: Position { latitude, longitude } }
}

pub const khuri = place("Khuri", "Jaisalmer", 26.61, 70.71)

test "a village is listed once, though another district may have its name" with scenarios {
  play(() => {
    (guide, _) = invited("gita")
    expect guide.send(Server.villages.add(khuri)) == 1
    again = place(each("Khuri", " KHURI "), "jaisalmer", 26.0, 71.0)
    expect guide.send(Server.villages.add(again)) fails e
      and e.message == "That district already has a village with this name."
    expect guide.send(Server.villages.add(place("Khuri", "Sikar", 27.7, 75.0))) == 2
    listed = guide.send(Server.villages.list())
    expect listed.map(village => village.place.district) == ["Jaisalmer", "Sikar"]
  })
}

test "a stranger can't list or add villages" with scenarios {
  play(() => {
    expect anonymous().send(Server.villages.list()) fails e and e.kind is :signed_out
    expect anonymous().send(Server.villages.add(khuri)) fails e and e.kind is :signed_out
  })
}
