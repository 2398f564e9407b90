// What the user asked for, and the failure for a request that can't be met.
import time { Year }
import unicode
import ./register { Regions }

// An empty list of regions means all of them.
pub data Request {
  from: Year? = none,
  to: Year? = none,
  regions: List<Text> = [],
  groups: List<Group> = [],
}

// One --group option, without the spaces around its names.
pub data Group { name: Text, regions: List<Text> }

pub Group is Shown {
  fn text(self) -> Text { "{@name}={@regions.join(",")}" }
}

pub Group is FromText {
  misfit = "must be NAME=REGION,REGION,... with no name blank"

  fn read(text: Str) -> Group? {
    (name, list) = text.cut('=')
    group = Group {
      name: unicode.trim(name),
      regions: (try list).split(',').map(region => copy unicode.trim(region)),
    }

    if group.name.is_empty() or group.regions.any(region => region.is_empty()) { return none }
    group
  }
}

pub data BadRequest { message: Text }

pub fn region_called(regions: Regions, name: Str) -> Size {
  regions.find(name) else fail BadRequest { message: "the file has no region called {name}" }
}
