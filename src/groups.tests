import ./helpers { header_without_born }
import ./register { Reader }

// Lund is region 0, Malmö 1, Ystad 2 and Halmstad 3.
fn groups_of(options: [Str]) -> Groups {
  var reader = Reader.new()
  reader.add_line(header_without_born)
  for region in ["Lund", "Malmö", "Ystad", "Halmstad"] {
    reader.add_line("{region},2020-01-01,birth,{region}")
  }

  wanted = options.map(option => Group.read(option) else panic("the option is well formed"))
  Groups.of(wanted, reader.finish().regions)
}

fn Groups.outline(self) -> List<Size?> { List.filled_by(4, region => @group_of(region)) }

fn refusal(options: [Str]) -> Text? {
  _ = groups_of(options) catch BadRequest(e) { return e.message }
  none
}

test "regions and groups are found whatever their case and accents" {
  groups = groups_of(["Skåne=LUND,Malmo\u{308}", "Halland=halmstad"])
  expect groups.names == ["Skåne", "Halland"]
  expect groups.outline() == [some(0), some(0), none, some(1)]
  expect groups.find(" SKA\u{30a}NE ") == 0 and groups.find("halland") == 1
  expect groups.find(each("Skane", "Lund")) is none
}

test "a group may repeat a region, and have the name of one of its own" {
  groups = groups_of(["MALMÖ=Lund,Malmö,lund"])
  expect groups.names == ["MALMÖ"] and groups.outline() == [some(0), some(0), none, none]
}

test "a group's regions have to be in the file, and in no other group" {
  expect refusal(["Skåne=Lund,Eslöv"]) == "the file has no region called Eslöv"
  expect refusal(["Riket=All regions"]) == "the file has no region called All regions"
  expect refusal(["Skåne=Lund", "Syd=Skåne,Halmstad"]) == "the file has no region called Skåne"
  expect refusal(["Skåne=Lund,Malmö", "Kust=Ystad,MALMÖ"])
    == "MALMÖ can't be in two groups, Skåne and Kust"
}

test "a group can't take a name that means something else" {
  expect refusal(["all REGIONS=Lund"])
    == "a group can't be called all REGIONS, since \"All regions\" is kept for the totals"
  expect refusal(["Skåne=Lund", "SKÅNE=Malmö"]) == "more than one group is called SKÅNE"

  outside = "a group can't be called ystad, since that's a region outside the group"
  expect refusal(["ystad=Lund"]) == outside
  expect refusal(["ystad=Lund", "Kust=Ystad"]) == outside
  expect refusal(["Kust=Ystad", "ystad=Lund"]) == outside
}
