// Five students on the list, for scenes to start from. This is how satisfied each row's student
// would be with each column's, worked out by hand. An x is a deal breaker.
//
//         Ann  Bo   Cy   Di   Ed
//   Ann    -   100  66   x    100
//   Bo    40   -    20   60   100
//   Cy    85   85   -    57   85
//   Di    100  100  100  -    100
//   Ed    x    100  x    71   -
import server/scenarios { TestClient }
import ../../share/question { Question }
import ./accounts { signed_in }
import ./office { ask, ask_bedtime }
import ./residents { Resident, agree_at, move_in }

pub data Dorm {
  officer: TestClient,
  bedtime: Question,
  guests: Question,
  music: Question,
  ann: Resident,
  bo: Resident,
  cy: Resident,
  di: Resident,
  ed: Resident,
}

pub fn open_dorm() -> Dorm {
  (officer, bedtime) = (signed_in("admin"), ask_bedtime())
  guests = ask(officer, :guests, "Guests?", ["Rarely", "Often"])
  music = ask(officer, :noise, "Music?", ["Quiet", "Loud"])
  asked = [bedtime, guests, music]
  Dorm {
    officer,
    bedtime,
    guests,
    music,
    ann: move_in("ann", asked, [(0, [0, 1], :deal_breaker), (0, [0], :a_little), (0, [0], :a_lot)]),
    bo: move_in("bo", asked, [(1, [1, 2], :a_lot), (0, [0], :a_little), (0, [0], :a_little)]),
    cy: move_in("cy", asked, [(0, [0, 1], :a_lot), (0, [0, 1], :a_lot), (1, [1], :a_little)]),
    di: move_in("di", asked, [(2, [0, 1], :a_lot), (1, [0], :a_little), (1, [0, 1], :a_little)]),
    ed: move_in("ed", asked, [
      (1, [1, 2], :deal_breaker),
      (0, [0], :a_little),
      (0, [0], :a_little),
    ]),
  }
}

// The dorm's matches are Ann and Bo 40%, Ann and Cy 66%, Bo and Cy 20%, Bo and Di 60%, Bo and Ed
// 100%, Cy and Di 57%, and Di and Ed 71%.
pub fn agreed_dorm() -> Dorm {
  dorm = open_dorm()
  for student in [dorm.ann, dorm.bo, dorm.cy, dorm.di, dorm.ed] { agree_at(student, 0) }
  dorm
}

// What `drafted` gives for that dorm.
pub const usual_draft = "ann cy 66, bo ed 100 | di | "
