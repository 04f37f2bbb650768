// When the companies' weekends are.
import settings
import time { Date }
import tzdata
import zone

pub type Weekday = monday | tuesday | wednesday | thursday | friday | saturday | sunday

pub data Calendar { zone: zone.Zone, first_day: Weekday }

pub fn from_settings() -> Calendar {
  local = settings.parsed("TIME_ZONE", tzdata.load, "a time zone such as Europe/Berlin")
  Calendar {
    zone: local else zone.Zone.new_utc(),
    first_day: settings.choice("WEEKEND_STARTS", Weekday.all) else :saturday,
  }
}

pub data Weekend { starts: Moment, ends: Moment }

// The two days that begin on `date`, or none if no weekend begins then.
pub fn Calendar.weekend(self, date: Date) -> Weekend? {
  if date.weekday() != Int(@first_day) + 1 { return none }
  Weekend { starts: @zone.start_of_day(date), ends: @zone.start_of_day(try date.plus_days(2)) }
}

// A group needs time to switch and be verified, so none starts in a weekend's last two hours.
pub fn Weekend.closes(self) -> Moment { @ends - 2h }

pub fn Weekend.is_closed(self, now: Moment) -> Bool { now >= @closes() }
