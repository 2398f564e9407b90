import time { Date }

pub fn date(text: Str) -> Date { Date.parse(text) else panic("a test has an invalid date") }
