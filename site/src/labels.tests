// The labels by which the page tests find its fields.

pub const start = "Start"
pub const lunch = "Lunch"
pub const delivery = "Delivery, in tons an hour"
pub const cooling = "Cooling, in minutes for each inch"
pub const dismissal_begins = "Dismissal begins"
pub const dismissal_lasts = "Dismissal lasts"

pub const width = "Width, in feet"
pub const thickness = "Thickness"
pub const wait_first = "Wait first, in minutes"
pub const split_station = "Split at station"

pub const clock = "Time of day"
pub const address_search = "Search"
pub const paving_date = "Paving date"
pub const phone = "Phone for questions"
