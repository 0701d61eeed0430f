// The school's days begin and end by Swedish time, wherever the server is.
import time
import tzdata

const sweden = tzdata.load("Europe/Stockholm") else panic("tzdata has Sweden")

pub fn today(now: Moment) -> time.Date { sweden.to_local(now).date }

expect "{today(time.parse("2027-06-04T21:59:59Z") else never)}" == "2027-06-04"
expect "{today(time.parse("2027-06-04T22:00:00Z") else never)}" == "2027-06-05"
