// How long the crew has, and how fast it works.

pub type Days = Int where 1 <= it <= 366
pub type Hours = Int where 1 <= it <= 24
pub type Minutes = Int where 1 <= it <= 24 * 60
pub type Pace = Int where 1 <= it <= 1000

pub data Terms {
  days: Days = 3,  // until the plane
  hours_per_day: Hours = 7,
  short_day_hours: Hours? = none,  // on the last day, or none if that's as long as the others
  minutes_per_dwelling: Minutes = 20,
  metres_per_minute: Pace = 50,  // 3 km an hour, as on snow
} where (short_day_hours else 0) < hours_per_day, "a short day has fewer hours than the others"

pub table Term | title: Str {
  days         | "Days until the plane"
  hours        | "Working hours in a day"
  last_day     | "Working hours on the last day"
  minutes      | "Minutes at each dwelling"
  pace         | "Metres walked in a minute"
}

fn Terms.get(self, term: Term) -> Int {
  match term {
    :days => @days
    :hours => @hours_per_day
    :last_day => @last_day_hours()
    :minutes => @minutes_per_dwelling
    :pace => @metres_per_minute
  }
}

pub fn Terms.shown(self, term: Term) -> Text {
  if term is :last_day and @short_day_hours is none { "all" } else { "{@get(term)}" }
}

// Does nothing if that would take the term out of its range. A last day that's no shorter than the
// others becomes "all".
pub fn Terms.adjust(edit self, term: Term, by: Int) {
  // The last day's hours change by their own row, or when the other days come down to them.
  claim if term is not :last_day {
    @short_day_hours
      == if old @short_day_hours is some(hours) and hours < @hours_per_day { hours } else { none }
  }

  claim if term is :last_day {
    self == Terms { ..old self, short_day_hours: @short_day_hours }
  }

  value = @get(term) + by
  match term {
    :days => @days = Days.of(value) else return
    :hours => {
      hours = Hours.of(value) else return
      if hours <= @last_day_hours() { @short_day_hours = none }
      @hours_per_day = hours
    }
    :last_day => {
      hours = Hours.of(value) else return
      @short_day_hours = if hours < @hours_per_day { hours } else { none }
    }
    :minutes => @minutes_per_dwelling = Minutes.of(value) else return
    :pace => @metres_per_minute = Pace.of(value) else return
  }
}

fn Terms.last_day_hours(self) -> Hours { @short_day_hours else @hours_per_day }

pub fn Terms.day_minutes(self) -> Int { @hours_per_day * 60 }

pub fn Terms.minutes_before_plane(self) -> Int {
  claim result == @time_allowed()

  (@days - 1) * @day_minutes() + @last_day_hours() * 60
}

// The time before the plane, for claims to use: the earlier days in full, and then the last.
pub spec fn Terms.time_allowed(self) -> Int {
  match @short_day_hours {
    some(hours) => ((@days - 1) * @hours_per_day + hours) * 60
    none => @days * @hours_per_day * 60
  }
}

pub fn Terms.whole_days(self, minutes: Int) -> Int {
  claim result == minutes.ceil_div(@hours_per_day * 60)

  minutes.ceil_div(@day_minutes())
}

pub fn Terms.in_days(self, minutes: Int) -> Text {
  tenths = @tenths_of_a_day(minutes)
  "{tenths / 10}.{tenths % 10}"
}

// Returns a text such as "1 day and 2 hours", or none if the last day isn't short.
pub fn Terms.days_and_hours(self) -> Text? {
  hours = (try @short_day_hours).with_noun("hour", "hours")
  if @days == 1 { hours } else { "{(@days - 1).with_noun("day", "days")} and {hours}" }
}

fn Terms.tenths_of_a_day(self, minutes: Int) -> Int {
  // It rounds up, and by less than a tenth.
  claim (result - 1) * @hours_per_day * 6 < minutes <= result * @hours_per_day * 6

  // So a load that's over the days allowed, counted in full, never reads as equal to them.
  claim (result > 10 * @days) == (minutes > @days * @hours_per_day * 60)

  (10 * minutes).ceil_div(@day_minutes())
}

expect [0, 1, 420, 1260, 1261].map(minutes => Terms {}.in_days(minutes))
  == ["0.0", "0.1", "1.0", "3.0", "3.1"]
