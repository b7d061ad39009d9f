// The towns are real, but the buildings, the distances and the ground between them are made up.

// The near end is always one of the company's relays. `altitude` is in metres.
pub data Route { near: Text, far: Text, customer: Text, altitude: Int }

pub const routes: List<Route> = [
  Route { near: "Limuru", far: "Tigoni", customer: "tea depot", altitude: 2200 },
  Route { near: "Ngong", far: "Kiserian", customer: "clinic", altitude: 1920 },
  Route { near: "Kikuyu", far: "Kinoo", customer: "cyber café", altitude: 2000 },
  Route { near: "Machakos", far: "Mumbuni", customer: "school", altitude: 1620 },
  Route { near: "Nyeri", far: "Kiganjo", customer: "dairy", altitude: 1760 },
  Route { near: "Kericho", far: "Kapsoit", customer: "market", altitude: 1960 },
  Route { near: "Kisii", far: "Suneka", customer: "pharmacy", altitude: 1660 },
  Route { near: "Naivasha", far: "Karagita", customer: "flower farm", altitude: 1900 },
  Route { near: "Kakamega", far: "Khayega", customer: "library", altitude: 1540 },
  Route { near: "Wundanyi", far: "Werugha", customer: "co-op", altitude: 1480 },
]
