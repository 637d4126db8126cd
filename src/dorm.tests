// Five students on the list, for scenes to start from. This is how satisfied each row's student
// would be with each column's, worked out by hand. An x is a deal breaker.
//
//         Ann  Bo   Cy   Di   Ed
//   Ann    -   100  66   x    100
//   Bo    40   -    20   60   100
//   Cy    85   85   -    57   85
//   Di    100  100  100  -    100
//   Ed    x    100  x    71   -
import server/scenarios { TestClient }
import ../share/answer { Importance }
import ../share/question { Question }
import ./account { signed_in }
import ./answers { ask_bedtime, give_answer }
import ./listing
import ./people { invited }
import ./questions { ask }

pub data Resident { client: TestClient, id: Text }

pub data Dorm {
  officer: TestClient,
  bedtime: Question,
  guests: Question,
  music: Question,
  ann: Resident,
  bo: Resident,
  cy: Resident,
  di: Resident,
  ed: Resident,
}

pub fn open_dorm() -> Dorm {
  (officer, bedtime) = (signed_in("admin"), ask_bedtime())
  guests = ask(officer, :guests, "Guests?", ["Rarely", "Often"])
  music = ask(officer, :noise, "Music?", ["Quiet", "Loud"])
  asked = [bedtime, guests, music]
  Dorm {
    officer,
    bedtime,
    guests,
    music,
    ann: move_in("ann", asked, [(0, [0, 1], :deal_breaker), (0, [0], :a_little), (0, [0], :a_lot)]),
    bo: move_in("bo", asked, [(1, [1, 2], :a_lot), (0, [0], :a_little), (0, [0], :a_little)]),
    cy: move_in("cy", asked, [(0, [0, 1], :a_lot), (0, [0, 1], :a_lot), (1, [1], :a_little)]),
    di: move_in("di", asked, [(2, [0, 1], :a_lot), (1, [0], :a_little), (1, [0, 1], :a_little)]),
    ed: move_in("ed", asked, [
      (1, [1, 2], :deal_breaker),
      (0, [0], :a_little),
      (0, [0], :a_little),
    ]),
  }
}

pub fn move_in(
  name: Str,
  asked: [Question],
  given: List<(Int, List<Int>, Importance)>,
) -> Resident {
  (client, id) = invited(name)
  for at, (own, ticks, importance) in given {
    give_answer(client, asked[at], own, ticks, importance)
  }

  client.send(Server.listing.join("I'm {name}."))
  Resident { client, id }
}
