// A small line for scenes to start from. It's just after 9:00 on Monday, March 1, so today's first
// round is over, and its other three are still to come. Each daily limit is 20.
import server/scenarios { TestClient }
import ./people { invited }
import ./schedule { march }
import ./skills
import ./stations { rated }

pub data Line {
  sam: TestClient,
  ann: TestClient,
  bo: TestClient,
  ann_id: Text,
  bo_id: Text,
  press: Text,
  weld: Text,
  pack: Text,
}

// Sam is the supervisor. Ann and Bo are qualified through these days of March:
//
//            wrists  shoulders  back   Ann  Bo
//     Press     8        3        1     31   4
//     Weld      7        9        2     31  31
//     Pack      1        2        6     31   -
pub fn set_up_line() -> Line {
  ((sam, _), (ann, ann_id), (bo, bo_id)) =
    (invited("Sam", :supervisor), invited("Ann"), invited("Bo"))
  press = sam.send(Server.stations.add(rated("Press", 8, 3, 1)))
  weld = sam.send(Server.stations.add(rated("Weld", 7, 9, 2)))
  pack = sam.send(Server.stations.add(rated("Pack", 1, 2, 6)))
  for station in [press, weld, pack] { sam.send(Server.skills.sign_off(ann_id, station, march(1))) }

  sam.send(Server.skills.sign_off(bo_id, press, schedule.days_after(march(4), -30)))
  sam.send(Server.skills.sign_off(bo_id, weld, march(1)))
  Line { sam, ann, bo, ann_id, bo_id, press, weld, pack }
}

pub fn Line.skill(self, operator_id: Str, station_id: Str) -> skills.Skill? {
  matrix = @sam.send(Server.skills.matrix())
  all = matrix.people.flat_map(person => person.skills)
  all.first_where(it => it.operator_id == operator_id and it.station_id == station_id)
}
