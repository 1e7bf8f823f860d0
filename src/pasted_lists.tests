import test_tabs { css }
import server/scenarios { wait }
import ./main { play }
import ./town { Town }

with scenarios

test "a pasted list is explained line by line, and only its good lines are saved" with test_tabs {
  play(() => {
    town = Town(["Oak Road"])
    tab = town.registrar.open_tab("/streets/{town.area_id}")
    tab.click("Record streets")
    tab.type("Streets, one on each line", " Pine Way\n\nOak Rd\nOak Lane\nPINE WAY\nVine St\n???")
    wait(1s)
    expect tab.texts(css(".preview small")) == [
      "Oak Road is already a street in this area.",
      "It resembles Oak Road.",
      "It repeats an earlier line.",
      "It resembles Pine Way.",
      "Use up to 60 Latin letters, digits and spaces.",
    ]

    tab.click("Record 3 streets")
    expect town.street_names() == ["Oak Lane", "Oak Road", "Pine Way", "Vine St"]
    expect tab.is_visible("4 streets, 4 with a look-alike")
  })
}

test "only a registrar previews a list, and one that's too long says so" {
  play(() => {
    town = Town([])
    previewing = Server.pasted_lists.preview(town.area_id, "Oak\n".repeat(1_001))
    expect town.dee.send(previewing) fails e and e.kind is :forbidden
    expect town.registrar.send(previewing)
      == [Line { name: "1,001 lines", outcome: :skipped("Paste up to 1,000 at a time.") }]
  })
}

test "a line that abbreviates an earlier one is a repeat" {
  play(() => {
    town = Town([])
    lines = town.registrar.send(Server.pasted_lists.preview(town.area_id, "Avenue A\nAve A\nAve B"))
    expect lines.map(line => line.outcome)
      == [:clear, :skipped("It repeats an earlier line."), :resembles("Avenue A")]
  })
}

test "a reserve holds its name against a paste, and a skipped line is no look-alike" {
  play(() => {
    town = Town([])
    _ = town.submit([["Quarry Road", "Heron Way"]])
    previewing = Server.pasted_lists.preview(town.area_id, "Heron Wy\nHeron Lane\nHeron Ln")
    expect town.registrar.send(previewing).map(line => line.outcome) == [
      :skipped("Heron Way has been proposed in this area, and is waiting for a decision."),
      :clear,
      :skipped("It repeats an earlier line."),
    ]
  })
}

test "blank lines don't count toward the 1,000" {
  set_time_limit(2m)
  play(() => {
    (town, lots) = (Town([]), List.filled_by(1_000, n => "Lot {n + 1}"))
    lines = town.registrar.send(Server.pasted_lists.preview(town.area_id, lots.join("\n\n")))
    expect lines.map(line => line.name) == lots
    expect lines.all(line => line.outcome is not :skipped(_))
  })
}
