// The rules of the stations file.
import ../election { Station }
import ./names { matching_key }
import ./sheet { Invalid, Sheet }

// What the stations file holds. `positions` finds a station by the key of its name.
pub type Register {
  pub readonly regions: List<Text>,
  pub readonly stations: List<Station>,
  positions: Map<Text, Size>,
}

// The position in `stations` of the one whose name matches.
pub fn Register.find(self, name: Str) -> Size? { @positions.get(matching_key(name)) }

pub fn parse_stations(text: Str) -> Register {
  var sheet = Sheet(text)
  station_column = sheet.column("station")
  region_column = sheet.column("region")
  registered_column = sheet.column("registered")

  var register = Register { regions: [], stations: [], positions: Map() }
  var region_positions = Map<Text, Size>(), voters: Size = 0
  while sheet.next() {
    name = sheet.name(station_column)
    key = matching_key(name)
    if register.positions.has(key) { fail sheet.invalid("station \"{name}\" is listed twice") }

    region_name = sheet.name(region_column)
    region = region_positions.get_or_insert(matching_key(region_name), register.regions.size)
    if region == register.regions.size { register.regions.push(region_name) }

    registered = sheet.number(registered_column)
    voters = Size.of(voters + registered) else fail sheet.invalid("too many voters to add up")
    register.positions[key] = register.stations.size
    register.stations.push(Station { name, region, registered })
  }

  if voters == 0 { fail Invalid { message: "there are no registered voters" } }
  register
}
