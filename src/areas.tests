import test_tabs { css, open_tab }
import server/scenarios
import ./account { join_by_form, joined, signed_in }
import ./main { play }
import ./people { invited }

test "the registrar adds areas, which everyone sees in order" with scenarios, test_tabs {
  play(() => {
    office = signed_in("registrar").open_tab("/streets")
    expect office.is_visible("There are no dispatch areas yet.")
    for name in ["Riverside", "hilltop", "RIVERSIDE"] {
      office.type("New area", name)
      office.click("Add area")
    }

    expect office.is_visible("There's already an area called Riverside.")

    tab = open_tab("/streets", browser: "developer")
    join_by_form(tab, "ann")
    expect tab.texts(css(".area h2")) == ["hilltop", "Riverside"]
    expect not tab.is_visible("Add area")
  })
}

test "only a registrar adds or renames an area" with scenarios {
  play(() => {
    registrar = signed_in("registrar")
    id = registrar.send(Server.areas.add("Riverside"))
    renaming = Server.areas.rename(id, Edit.of("Riverside", "Harbor"))
    for other in [joined("ann"), invited("dee", :dispatcher).0] {
      expect other.send(Server.areas.add("Hilltop")) fails e and e.kind is :forbidden
      expect other.send(renaming) fails e and e.kind is :forbidden
    }

    expect registrar.send(renaming) == "Harbor"
  })
}
