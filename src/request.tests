test "the name ends at the first =, and spaces around each name are dropped" {
  expect Group.read(" Skåne, syd\u{a0}= Lund ,\ta=b c ")
    == Group { name: "Skåne, syd", regions: ["Lund", "a=b c"] }
}

test "a group needs an =, a name and no blank region" {
  expect Group.read(each("", "Skåne", "Lund,Malmö", "=Lund", " \u{a0}=Lund")) is none
  expect Group.read(each("S=", "S= ", "S=Lund,", "S=,Lund", "S=Lund,\u{a0},Malmö")) is none
}
