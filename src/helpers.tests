import time { Date }

pub const units_header = "unit,capacity_mw,partial_mw,full_percent,partial_percent,out_percent\n"
pub const outages_header = "unit,first_day,last_day\n"
pub const peaks_header = "date,peak_mw\n"

pub fn date(text: Str) -> Date { Date.read(text) else panic("the test has a bad date") }
