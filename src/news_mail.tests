import server/scenarios { checkpoint, wait }
import ./main { play }
import ./people { invited }
import ./town { Town, anns_mail, proposing, rejecting }

test "a developer is mailed about an objection or a decision, but not a consent" with scenarios {
  play(() => {
    town = Town(["Vine Street"])
    (pine, elm, since) = (town.propose("Pine Road"), town.propose("Elm Way"), checkpoint())
    town.object(pine, "Vine Street")
    expect anns_mail(since).1
      == ["A dispatcher objects to Pine Road.", "https://app.example/proposals/{pine}"]

    town.consent(pine, "Vine Street")
    town.approve(pine)
    expect anns_mail(since).1[0] == "Pine Road has been approved."

    town.registrar.send(rejecting(town.registrar, elm, "Too many trees."))
    expect anns_mail(since).1[0] == "Elm Way has been rejected."
    expect since.outgoing_calls("MAIL ann@example.com").size == 3
  })
}

test "a disabled developer's name can still be approved, but they get no mail" with scenarios {
  play(() => {
    (town, (bo, bo_id)) = (Town([]), invited("bo"))
    (id, since) = (bo.send(proposing(town.area_id, "Osprey Court")), checkpoint())
    town.registrar.send(Server.people.set_disabled(bo_id, true))
    town.approve(id)
    wait(1m)
    expect town.street_names() == ["Osprey Court"]
    expect since.outgoing_calls("MAIL bo@example.com").is_empty()
  })
}
