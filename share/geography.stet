// Places in Rajasthan. The limits are those of a box around the state.

pub type Latitude = F64 where 23.0 <= it <= 30.3, "Enter a latitude in Rajasthan, from 23 to 30.3."

pub type Longitude = F64
  where 69.4 <= it <= 78.3, "Enter a longitude in Rajasthan, from 69.4 to 78.3."

pub data Position { latitude: Latitude, longitude: Longitude }

pub type PlaceName = Text
  where not it.is_blank() and it.char_count() <= 60, "Enter a name of up to 60 characters."

pub data Place { name: PlaceName, district: PlaceName, position: Position }

pub data Village { key id: Int, place: Place }
