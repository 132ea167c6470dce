// The weekdays on which the line runs, and the single dates that override them.
import calls { Edit, Seen }
import time { Date }
import server/backend { Now, Staff }
import ../share/consent { Consent }
import ./attendance { Opening, Weekday, Weekdays }
import ./reopening
import ./schedule { days_after }
import ./state { State }

pub data SingleDate { key date: Date, opening: Opening }

// `weekdays` are the latest that were set. `single_dates` have the latest first.
pub data Calendar { weekdays: Weekdays, single_dates: List<SingleDate> }

export query current(_staff: Staff, db: State) -> Calendar {
  Calendar {
    weekdays: latest_weekdays(db),
    single_dates: db.single_dates.all()
      .reversed()
      .map(row => SingleDate { date: row.key(), opening: row.value() }),
  }
}

fn latest_weekdays(db: State) -> Weekdays { db.weekdays.last()?.running else Weekday.all }

export mutation set_weekdays(
  staff: Staff,
  edit db: State,
  now: Now,
  consent: Consent?,
  change: Edit<Weekdays>,
) -> Weekdays {
  chosen = change.over(latest_weekdays(db))
  running: Weekdays = Weekday.all.filter(weekday => chosen.has(weekday))
  db.set_weekdays(days_after(db.today(now), 1), running)
  check_closed_days_spare_work(db)
  reopening.settle(edit db, staff, now, consent)
  running
}

export mutation set_date(
  staff: Staff,
  edit db: State,
  now: Now,
  consent: Consent?,
  date: Date,
  opening: Opening,
) {
  if attendance.date_refusal(date, db.today(now)) is some(reason) {
    fail calls.invalid(reason, field: "date")
  }

  db.single_dates.put(date, opening)
  check_closed_days_spare_work(db)
  reopening.settle(edit db, staff, now, consent)
}

// The date goes by its weekday again, which may close it.
export mutation undo_date(
  staff: Staff,
  edit db: State,
  now: Now,
  consent: Consent?,
  seen: Seen<SingleDate>,
) {
  date = seen.value.date
  opening = db.single_dates.get(date) else return
  seen.check_unchanged(SingleDate { date, opening })
  db.single_dates.remove(date)
  check_closed_days_spare_work(db)
  reopening.settle(edit db, staff, now, consent)
}

fn check_closed_days_spare_work(db: State) {
  reopening.check_spares_work(db, db.days.all().keys().filter(date => not db.is_open(date)))
}
