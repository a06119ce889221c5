// The rows that the server saves, and their indexes. The page never gets these types.
import unicode
import server/store
import ../share/geography { Place, PlaceName, Position }

// ## Villages

pub data VillageRow { name: PlaceName, district: PlaceName, position: Position }

pub fn VillageRow.new(place: Place) -> VillageRow {
  VillageRow { name: place.name, district: place.district, position: place.position }
}

pub fn VillageRow.place(self) -> Place {
  Place { name: @name, district: @district, position: @position }
}

pub fn VillageRow.name_key(self) -> (Text, Text) {
  (unicode.name_key(@name), unicode.name_key(@district))
}

pub data VillageIndexes { name: store.Index<(Text, Text)> }

pub VillageIndexes is store.Indexes<Int, VillageRow> {
  fn add_keys(edit self, _id: Int, village: VillageRow) { @name.add_unique(village.name_key()) }
}
