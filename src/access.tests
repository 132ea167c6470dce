import calls { Seen }
import server/access_test { Customer }
import server/scenarios { TestClient, anonymous }
import server/two_worlds
import ./absences
import ./account
import ./attendance { Absence }
import ./helpers/requests { assigning, claiming, covering, marking, setting, sparing_wrists }
import ./helpers/sample { Line, set_up_line }
import ./helpers/users { invited, joined, signed_in }
import ./helpers/values { booking, days, march, rated, slot }
import ./main { play }
import ./marks
import ./people
import ./skills
import ./stations
import ./suggestions
import ./turns { Assignment }

// The whole crew works on one board, so this tests the roles. It finds each export by itself, and
// fails if an operator can use one that isn't listed for them.
test "each route refuses those whose role is too low" with scenarios {
  set_time_limit(5m)
  access_test.run(play, set_up_users, [:shared("/*")])
}

// The test above lets a `:shared` route send anything. These play a scene twice, changing only a
// secret, and fail if any route then sends an outsider something different.
test "only a supervisor can tell what someone's email address is" with scenarios {
  set_time_limit(5m)
  two_worlds.run(play, worlds => {
    line = set_up_line()
    _ = worlds.secretly_either(
      owner: line.sam,
      outsiders: [line.bo, anonymous()],
      () => line.sam.post_call(Server.people.invite("Cy", "cy@example.com", :operator)),
      () => line.sam.post_call(Server.people.invite("Cy", "di@example.com", :operator)),
    )
    have_bo_try_the_rest(line)
  })
}

test "a coworker can't tell that someone is on light duty" with scenarios {
  set_time_limit(5m)
  two_worlds.run(play, worlds => {
    line = set_up_line()
    line.ann.send(claiming(1, 3, line.press))
    _ = worlds.secretly(
      owner: line.sam,
      outsiders: [line.bo, anonymous()],
      () => line.sam.post_call(sparing_wrists(line.ann_id)),
    )

    // Ann could cover either of these by the line's limits, and only the second by her own.
    for day in [1, 2] {
      line.bo.send(claiming(day, 4, line.weld))
      _ = line.bo.send(covering(day, 4, line.weld, line.bo_id))
    }

    have_bo_try_the_rest(line)
  })
}

// two_worlds can't make up arguments for these.
fn have_bo_try_the_rest(line: Line) {
  seen = Seen.of(booking(1, 2, line.press, line.bo_id))
  line.bo.send(claiming(1, 2, line.press))
  expect line.bo.send(marking(1, 2, line.press, line.bo_id)) fails _
  expect line.bo.send(Server.marks.mark_one(seen)) fails _
  expect line.bo.send(Server.marks.unmark(none, seen)) fails _
  expect line.bo.send(Server.suggestions.for_turn(seen.value.date, slot(4, line.weld))) fails _
  _ = line.bo.send(covering(1, 2, line.press, line.bo_id))
  line.bo.send(Server.turns.release(seen))

  absence = Seen.of(Absence { id: "any", span: days(2, 3) })
  expect line.bo.send(Server.absences.change(line.ann_id, none, absence, days(2, 4))) fails _
  expect line.bo.send(Server.absences.remove(line.ann_id, absence)) fails _
}

// List what a lower role may use after `except`, so that a route that's added later is refused too.
const only_for_admins = """
  /_calls/people/* except /_calls/people/list /_calls/people/invite /_calls/people/withdraw
  /_calls/people/set_disabled
  """

const only_for_supervisors = """
  /_calls/* except /_calls/account/* /_calls/reset/* /_calls/session /_calls/sign_out
  /_calls/stations/list /_calls/skills/matrix /_calls/turns/claim_turn /_calls/turns/release
  /_calls/board/* /_calls/workloads/of_day /_calls/agenda/of_person /_calls/cover/of_turn
  """

const only_for_the_crew = """
  /_calls/* except /_calls/account/join /_calls/account/sign_in /_calls/reset/* /_calls/session
  /_calls/sign_out
  """

// This is called for each of two users, on one server. If the test can't make an export work, it
// prints a line to add here, and a release waits for that.
fn set_up_users(name: Str) -> Customer {
  (user, signed_out, admin) = (joined(name), joined("old-{name}"), signed_in("admin"))
  expect signed_out.post("/_calls/sign_out", "").status() == 204
  ((supervisor, _), (leaver, leaver_id)) =
    (invited("supervisor-{name}", :supervisor), invited("left-{name}", :supervisor))
  _ = admin.send(sparing_wrists(user.send(Server.account.me()).id))
  book_turns(name, admin, user)
  admin.send(setting(20, :closed))
  admin.send(Server.people.set_disabled(leaver_id, true))
  Customer {
    people: [admin, copy supervisor, copy user],
    refused: [
      (signed_out, only_for_the_crew),
      (leaver, only_for_the_crew),
      (user, only_for_supervisors),
      (supervisor, only_for_admins),
    ],
  }
}

// The test's own search records absences, which rule out most of the turns that it then tries.
fn book_turns(name: Str, admin: TestClient, user: TestClient) {
  operator_id = user.send(Server.account.me()).id
  station = admin.send(Server.stations.add(rated("Station of {name}", 1, 1, 1)))
  _ = admin.send(Server.skills.sign_off(operator_id, station, march(1)))
  user.send(claiming(2, 1, station))
  _ = user.send(covering(2, 1, station, operator_id))
  admin.send(assigning(3, 1, station, operator_id))
  both = [1, 3].map(round => Assignment { slot: slot(round, station), operator_id })
  admin.send(Server.turns.assign_all(march(4), both))
}
