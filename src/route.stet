// The ports that the ship calls at.
import ./stack { Port }

pub type Route { pub readonly names: List<Text>, ports: Map<Text, Port> }

pub table RouteError | message: LogLine {
  blank_port         | "--ports has a blank name in it"
  repeated_port      | "--ports names a port twice; give each call a name of its own"
}

// Reads names with commas between them, in the order of the calls.
pub fn Route.parse(text: Str) -> Route {
  var route = Route { names: [], ports: Map() }
  for part in text.split(',') {
    name = part.trim()
    if name.is_empty() { fail RouteError.blank_port }
    if route.ports.has(name) { fail RouteError.repeated_port }
    route.ports[name] = route.names.size
    route.names.push(name)
  }

  route
}

pub fn Route.find(self, name: Str) -> Port? { @ports.get(name) }

test "ports are numbered in the order of their calls" {
  route = Route.parse("SGSIN, AEJEA,NLRTM")
  expect route.names == ["SGSIN", "AEJEA", "NLRTM"]
  expect route.find("AEJEA") == 1
  expect route.find("USNYC") is none
}

expect Route.parse(each("", "A,,B", "A, ")) fails :blank_port
expect Route.parse("A,B, A") fails :repeated_port
