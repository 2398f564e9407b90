// Chooses the areas that get rows in a table.
import unicode
import ./groups { Groups }
import ./register { Regions, means_all_regions }
import ./request { BadRequest, region_called }
import ./sexes { Sexes }

// The women, the men or everybody in a region, in a group, or in all regions together.
pub data Area { name: Text, regions: List<Size>, sexes: Sexes = :both }

pub fn Area.with_sexes(self, sexes: Sexes) -> Area {
  claim result.sexes == sexes and result.regions == @regions

  Area { ..self, sexes }
}

// Says whether this is one region that's in no group, or a group's name and each of its regions
// once.
pub spec fn is_one_place(name: Text, regions: [Size], groups: Groups) -> Bool {
  (regions.size == 1 and groups.group_of(regions[0]) is none)
    or any group in 0..groups.names.size { is_group(name, regions, groups, group) }
}

spec fn is_group(name: Text, regions: [Size], groups: Groups, group: Int) -> Bool {
  0 <= group < groups.names.size and name == groups.names[group] and every region: Size {
    regions.count_of(region) == Int(groups.group_of(region) == group)
  }
}

pub spec fn has_each_grouped_region(regions: [Size], groups: Groups) -> Bool {
  every region: Size {
    groups.group_of(region) is none or regions.count_of(region) == 1
  }
}

pub fn choose_areas(
  regions: Regions,
  groups: Groups,
  everywhere: Area,
  wanted: [Text],
) -> List<Area> {
  proved require has_each_grouped_region(everywhere.regions, groups)
  claim if succeeds and everywhere.sexes == :both {
    every area in result { area.sexes == :both }
  }

  claim if succeeds {
    every area in result {
      area.regions == everywhere.regions or is_one_place(area.name, area.regions, groups)
    }
  }

  if wanted.is_empty() { return each_area(regions, groups, everywhere) + [everywhere] }

  named = wanted.map(name => {
    if means_all_regions(name) { return everywhere }
    if groups.find(name) is some(group) { return area_of_group(groups, group, everywhere) }

    region = region_called(regions, name)
    if groups.group_of(region) is some(group) {
      fail BadRequest {
        message: "{name} has no rows of its own, since it's in the group {groups.names[group]}",
      }
    }

    area_of(regions, region)
  })

  // An area has one name, however it was asked for, and no other area has that name.
  var names = Set<Text>(), areas = List<Area>()
  for area in named {
    if names.add(area.name) { areas.push(area) }
  }

  areas
}

// Returns the groups and the regions outside them, sorted by name.
fn each_area(regions: Regions, groups: Groups, everywhere: Area) -> List<Area> {
  proved require has_each_grouped_region(everywhere.regions, groups)
  claim every area in result {
    area.sexes == :both and is_one_place(area.name, area.regions, groups)
  }

  // No region is lost, or counted in two rows.
  claim every region: Size {
    rows_with(result, region) == everywhere.regions.count_of(region)
  }

  alone = everywhere.regions
    .filter(region => groups.group_of(region) is none)
    .map(region => area_of(regions, region))
  prove every region: Size {
    rows_with(alone, region)
      == if groups.group_of(region) is none { everywhere.regions.count_of(region) } else { 0 }
  } by {
    each_alone(alone, everywhere.regions.filter(other => groups.group_of(other) is none), region)
  }

  if groups.names.is_empty() { return alone }  // These are sorted already.

  joined = List.filled_by(groups.names.size, group => area_of_group(groups, group, everywhere))
  prove every region: Size {
    rows_with(joined, region) == Int(groups.group_of(region) is not none)
  } by {
    each_in_its_group(joined, groups, region)
  }

  spec unsorted = alone + joined
  areas = (alone + joined).sorted_by(area => unicode.name_key(area.name))
  prove every region: Size { rows_with(areas, region) == rows_with(unsorted, region) } by {
    permutation_sum(areas, unsorted, area => area.regions.count_of(region))
  }

  areas
}

fn area_of(regions: Regions, region: Size) -> Area {
  Area { name: regions.names[region], regions: [region] }
}

fn area_of_group(groups: Groups, group: Size, everywhere: Area) -> Area {
  proved require has_each_grouped_region(everywhere.regions, groups)
  claim is_group(result.name, result.regions, groups, group) and result.sexes == :both

  Area {
    name: groups.names[group],
    regions: everywhere.regions.filter(region => groups.group_of(region) == group),
  }
}

spec fn rows_with(areas: [Area], region: Size) -> Int {
  areas.sum(area => area.regions.count_of(region))
}

proof fn each_alone(areas: [Area], regions: [Size], region: Size) {
  require areas.size == regions.size and every i, area in areas { area.regions == [regions[i]] }
  claim rows_with(areas, region) == regions.count_of(region)

  if not areas.is_empty() {
    each_alone(areas[..areas.size - 1], regions[..areas.size - 1], region)
  }
}

proof fn each_in_its_group(areas: [Area], groups: Groups, region: Size) {
  require every i, area in areas {
    area.regions.count_of(region) == Int(groups.group_of(region) == i)
  }

  claim rows_with(areas, region)
    == Int(groups.group_of(region) is some(group) and group < areas.size)

  if not areas.is_empty() { each_in_its_group(areas[..areas.size - 1], groups, region) }
}
