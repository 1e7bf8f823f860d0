// The example in README.md, with a paragraph for each of its steps.
import test_tabs { BrowserTab, css, open_tab }
import server/scenarios { checkpoint, wait }
import ./account { join_by_form, mailed_code, sign_in_by_form }
import ./main { play }
import ./town { anns_mail }

fn sign_out(tab: BrowserTab) {
  tab.click("Account")
  tab.click("Sign out")
}

test "an empty town gets a street, a clash, its consent and an approved name"
    with scenarios, test_tabs {
  play(() => {
    tab = open_tab("/")
    sign_in_by_form(tab, "registrar", "a-password")
    tab.click("Streets")
    tab.type("New area", "Riverside")
    tab.click("Add area")
    tab.click("Riverside")
    tab.click("Record streets")
    tab.type("Streets, one on each line", "Vine Street")
    wait(1s)
    tab.click("Record 1 street")

    before_invitation = checkpoint()
    tab.click("People")
    tab.click("Invite someone")
    tab.type("Their name", "Dee")
    tab.type("Their email", "dee@example.com")
    tab.click("Invite")
    link: Text = "/reset#{mailed_code("dee", before_invitation)}"
    sign_out(tab)

    join_by_form(tab, "ann")

    tab.click("Propose")
    tab.type("Street name", "Pine Road")
    wait(1s)
    expect tab.is_visible("One letter from Vine Street")
    tab.type("Development", "Mill Quarter")
    tab.type("Where will it run?", "By the weir")
    tab.click("Propose this name")
    expect tab.is_visible("With dispatch")

    tab.visit(link)
    tab.type("Password", "a-long-password")
    tab.click("Set password")
    tab.click("Sign in with it")
    sign_in_by_form(tab, "dee", "a-long-password")
    expect tab.is_visible("1 clash to answer")
    tab.click("Consent to Pine Road beside Vine Street")
    sign_out(tab)

    before_approval = checkpoint()
    sign_in_by_form(tab, "registrar", "a-password")
    expect tab.texts(css(".ready .sign")) == ["Pine Road"]
    tab.click("Pine Road")
    tab.click("Approve")
    tab.click("Approve it")
    expect tab.is_visible("It was added to the list for Riverside.")
    expect anns_mail(before_approval).1[0] == "Pine Road has been approved."
  })
}
