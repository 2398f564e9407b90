// Finds the regions of each --group in the file, and refuses a group that doesn't fit it.
import unicode
import ./register { Regions, all_regions, means_all_regions }
import ./request { BadRequest, Group, region_called }

// Says which group each of the file's regions is in, if any. A group is its position in `names`.
pub type Groups {
  pub readonly names: List<Text>,
  by_key: Map<Text, Size>,
  by_region: Map<Size, Size>,
}
  claim every _, group in @by_region { group < @names.size }
  claim every _, group in @by_key { group < @names.size }

// Says whether each group has the name that was asked for, and just the regions that it lists.
pub spec fn Groups.are(self, wanted: [Group], regions: Regions) -> Bool {
  opaque
  @names.size == wanted.size and every at, group in wanted {
    @names[at] == group.name and every region: Size {
      (@group_of(region) == at) == lists(group.regions, regions, region)
    }
  }
}

spec fn lists(names: [Text], regions: Regions, region: Size) -> Bool {
  any name in names { regions.find(name) == region }
}

pub fn Groups.of(wanted: [Group], regions: Regions) -> Groups {
  claim if succeeds { result.are(wanted, regions) }
  claim if succeeds {
    every region: Size {
      result.group_of(region) is none or region < regions.names.size
    }
  }

  by_region = groups_by_region(wanted, regions)
  var by_key = Map<Text, Size>()
  for at, group in wanted {
    if means_all_regions(group.name) {
      fail BadRequest {
        message: "a group can't be called {group.name}, since \"{all_regions}\" is kept for the totals",
      }
    }

    if by_key.get_or_insert(unicode.name_key(group.name), at) != at {
      fail BadRequest { message: "more than one group is called {group.name}" }
    }

    if regions.find(group.name) is some(region) and by_region.get(region) != at {
      fail BadRequest {
        message: "a group can't be called {group.name}, since that's a region outside the group",
      }
    }
  }

  Groups { names: wanted.map(group => group.name), by_key, by_region }
}

fn groups_by_region(wanted: [Group], regions: Regions) -> Map<Size, Size> {
  claim if succeeds {
    every region, group in result { region < regions.names.size and group < wanted.size }
  }

  claim if succeeds {
    every at, group in wanted {
      every region: Size {
        (result.get(region) == at) == lists(group.regions, regions, region)
      }
    }
  }

  var by_region = Map<Size, Size>()
  for at, group in wanted {
    invariant every region, found in by_region { region < regions.names.size and found < at }
    invariant every done in 0..at {
      every region: Size {
        (by_region.get(region) == done) == lists(wanted[done].regions, regions, region)
      }
    }

    for i, name in group.regions {
      invariant every region, found in by_region { region < regions.names.size and found <= at }
      invariant every done in 0..at {
        every region: Size {
          (by_region.get(region) == done) == lists(wanted[done].regions, regions, region)
        }
      }

      invariant every region: Size {
        (by_region.get(region) == at) == lists(group.regions[..i], regions, region)
      }

      // A region in two groups would have its days and deaths in two rows.
      first = by_region.get_or_insert(region_called(regions, name), at)
      if first != at {
        fail BadRequest {
          message: "{name} can't be in two groups, {wanted[first].name} and {group.name}",
        }
      }
    }
  }

  by_region
}

pub fn Groups.find(self, name: Str) -> Size? { @by_key.get(unicode.name_key(name)) }

pub fn Groups.group_of(self, region: Size) -> Size? { @by_region.get(region) }

// Says whether both regions are in one group.
pub fn Groups.joins(self, a: Size, b: Size) -> Bool {
  @group_of(a) is some(group) and @group_of(b) == group
}
