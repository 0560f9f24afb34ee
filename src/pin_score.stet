// How well a schedule meets a replan's aims, and what each lesson adds to it.
import ./pinned { Pinned }
import ./week { Booking, LearnerId, RequestId, total_minutes }

// What matters most comes first. `kept` counts the pins, and `honored` is the part of each
// learner's promised time that they get.
pub data Score { firm: Int = 0, kept: Int = 0, honored: Int = 0, minutes: Int = 0 }

pub Score is Ordered

pub fn honored(pinned: Pinned, learner: LearnerId, booked_minutes: Int) -> Int {
  min(booked_minutes, pinned.promised_minutes[learner])
}

pub fn score(pinned: Pinned, bookings: [Booking]) -> Score {
  by_learner = bookings.group_by(each => each.learner)
  Score {
    firm: bookings.count(each => pinned.is_firm(each.request)),
    kept: bookings.count(each => pinned.is_pin(each.request)),
    honored: by_learner
      .map((learner, taken) => honored(pinned, learner, total_minutes(taken)))
      .sum(),
    minutes: total_minutes(bookings),
  }
}

// What some lessons are worth, whatever else is booked. What matters most comes first.
pub data Worth { begun: Int = 0, firm: Int = 0, kept: Int = 0, minutes: Int = 0 }

pub Worth is Ordered

pub fn Worth.plus(self, other: Worth) -> Worth {
  Worth {
    begun: @begun + other.begun,
    firm: @firm + other.firm,
    kept: @kept + other.kept,
    minutes: @minutes + other.minutes,
  }
}

pub fn worth(pinned: Pinned, id: RequestId) -> Worth {
  Worth {
    begun: Int(pinned.has_begun(id)),
    firm: Int(pinned.is_firm(id)),
    kept: Int(pinned.is_pin(id)),
    minutes: pinned.week.requests[id].length,
  }
}
