import time { Date }

pub const header = "person,date,event,region,born\n"
pub const header_with_sex = "person,date,event,region,born,sex\n"
pub const header_without_born = "person,date,event,region\n"

pub fn date(text: Str) -> Date { Date.parse(text) else panic("a test has an invalid date") }
