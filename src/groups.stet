// Reads the groups of regions that the user asks for, and finds their regions in the file.
import unicode
import ./register { Regions, all_regions, means_all_regions }
import ./study { BadRequest, region_called }

// One --group option, without the spaces around its names.
pub data Group { name: Text, regions: List<Text> }

pub Group is Shown {
  fn text(self) -> Text { "{@name}={@regions.join(",")}" }
}

pub Group is FromText {
  misfit = "must be NAME=REGION,REGION,... with no name blank"

  fn read(text: Str) -> Group? {
    (name, list) = text.cut('=')
    group = Group {
      name: unicode.trim(name),
      regions: (try list).split(',').map(region => copy unicode.trim(region)),
    }

    if group.name.is_empty() or group.regions.any(region => region.is_empty()) { return none }
    group
  }
}

// Says which group each of the file's regions is in, if any. A group is its position in `names`.
pub type Groups {
  pub readonly names: List<Text>,
  by_key: Map<Text, Size>,
  by_region: Map<Size, Size>,
}

pub fn Groups.of(wanted: [Group], regions: Regions) -> Groups {
  by_region = groups_by_region(wanted, regions)
  var by_key = Map<Text, Size>()
  for at, group in wanted {
    if means_all_regions(group.name) {
      fail BadRequest {
        message: "a group can't be called {group.name}, since \"{all_regions}\" is kept for the totals",
      }
    }

    if by_key.get_or_insert(unicode.name_key(group.name), at) != at {
      fail BadRequest { message: "more than one group is called {group.name}" }
    }

    if regions.find(group.name) is some(region) and by_region.get(region) != at {
      fail BadRequest {
        message: "a group can't be called {group.name}, since that's a region outside the group",
      }
    }
  }

  Groups { names: wanted.map(group => group.name), by_key, by_region }
}

fn groups_by_region(wanted: [Group], regions: Regions) -> Map<Size, Size> {
  var by_region = Map<Size, Size>()
  for at, group in wanted {
    for name in group.regions {
      // A region in two groups would have its days and deaths in two rows.
      first = by_region.get_or_insert(region_called(regions, name), at)
      if first != at {
        fail BadRequest {
          message: "{name} can't be in two groups, {wanted[first].name} and {group.name}",
        }
      }
    }
  }

  by_region
}

pub fn Groups.find(self, name: Str) -> Size? { @by_key.get(unicode.name_key(name)) }

pub fn Groups.group_of(self, region: Size) -> Size? { @by_region.get(region) }

// Says whether both regions are in one group.
pub fn Groups.joins(self, a: Size, b: Size) -> Bool {
  @group_of(a) is some(group) and @group_of(b) == group
}
