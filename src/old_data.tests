// Scenes that begin from the files in old_data/. The first release saved those, when it read names
// differently, so they hold rows that today's server would refuse.
//
//   Area       Streets                           Ann's proposals, and Dee's answers
//   Riverside  Avenue A, Ave A, County Road 12   County Rd 12 (consent)
//   Hilltop    Route 66, Main Street             Highway 9, Hwy 9, Rte 66, N.W. Main St
//   Uplands    North Cedar Street                North Oak Street (objection),
//                                                North Kestrel Lane (consent, and approved)
import server/scenarios { TestClient, anonymous, checkpoint }
import ./account { mailed_code, signed_in }
import ./areas
import ./main { play_from }
import ./proposals
import ./reset
import ./town { Town }

with scenarios

const first_journal: [u8] = embed "old_data/state.0"
const second_journal: [u8] = embed "old_data/state.1"

// A scene doesn't hash passwords as the built server does, so each person has to reset theirs.
fn recovered(name: Str) -> TestClient {
  since = checkpoint()
  anonymous().send(Server.reset.send_link("{name}@example.com"))
  anonymous().send(Server.reset.set_password(mailed_code(name, since), "a-password"))
  signed_in(name)
}

fn play_in(area: Str, scene: fn(Town)) {
  play_from([("data/state.0", first_journal), ("data/state.1", second_journal)], () => {
    registrar = recovered("registrar")
    area_id = registrar.send(Server.areas.list()).first_where(it => it.name == area)?.id
      else panic("there's no such area")
    scene(Town { registrar, ann: recovered("ann"), dee: recovered("dee"), area_id })
  })
}

test "the server starts on old data, and loses nothing" {
  play_in("Riverside", town => {
    expect town.street_names() == ["Ave A", "Avenue A", "County Road 12"]
    expect town.ann.send(Server.proposals.list()).map(it => it.name) == [
      "County Rd 12", "Highway 9", "Hwy 9", "Rte 66", "N.W. Main St", "North Oak Street",
      "North Kestrel Lane",
    ]
  })
}
