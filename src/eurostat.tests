// The European Standard Population of 2013, with the ages that each weight is for. This is the
// tests' own copy, so don't make it from the program's.
pub data StandardAges { first_age: Int, ages: Str, people: Int }

pub const standard_ages: [StandardAges; 21] = [
  StandardAges { first_age: 0, ages: "0", people: 1000 },
  StandardAges { first_age: 1, ages: "1 to 4", people: 4000 },
  StandardAges { first_age: 5, ages: "5 to 9", people: 5500 },
  StandardAges { first_age: 10, ages: "10 to 14", people: 5500 },
  StandardAges { first_age: 15, ages: "15 to 19", people: 5500 },
  StandardAges { first_age: 20, ages: "20 to 24", people: 6000 },
  StandardAges { first_age: 25, ages: "25 to 29", people: 6000 },
  StandardAges { first_age: 30, ages: "30 to 34", people: 6500 },
  StandardAges { first_age: 35, ages: "35 to 39", people: 7000 },
  StandardAges { first_age: 40, ages: "40 to 44", people: 7000 },
  StandardAges { first_age: 45, ages: "45 to 49", people: 7000 },
  StandardAges { first_age: 50, ages: "50 to 54", people: 7000 },
  StandardAges { first_age: 55, ages: "55 to 59", people: 6500 },
  StandardAges { first_age: 60, ages: "60 to 64", people: 6000 },
  StandardAges { first_age: 65, ages: "65 to 69", people: 5500 },
  StandardAges { first_age: 70, ages: "70 to 74", people: 5000 },
  StandardAges { first_age: 75, ages: "75 to 79", people: 4000 },
  StandardAges { first_age: 80, ages: "80 to 84", people: 2500 },
  StandardAges { first_age: 85, ages: "85 to 89", people: 1500 },
  StandardAges { first_age: 90, ages: "90 to 94", people: 800 },
  StandardAges { first_age: 95, ages: "95+", people: 200 },
]
