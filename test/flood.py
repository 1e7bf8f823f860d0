"""Anyone can become a developer. Here one proposes the names that cost the most to compare, beside
5,000 streets, and the officials still have to be able to work. The server stops a call that
computes for 10 seconds, so every call here has to finish in less."""
from served_town import Refused, made_up_names, play

STREETS, WITHDRAWN, OPEN = 5000, 200, 300
PLANS = {"development": "Junk", "location": "Nowhere", "meaning": ""}


def costly_name(number):
    """Each direction and each ending may be left out, and the initials give a second reading."""
    return "NW " * 7 + "N " * 3 + f"q z{number} " + "Rd " * 8 + "Rd"


def run_flood(registrar, ann, dee):
    area = registrar.call("areas/add", name="Metro")
    registrar.call("streets/record", area_id=area, names=made_up_names(STREETS) + ["Q Z Road"])

    def propose(number):
        return ann.call("proposals/propose", area_id=area, name=costly_name(number), plans=PLANS)

    for number in range(WITHDRAWN):
        ann.call("decisions/withdraw", id=propose(number))

    ids = [propose(number) for number in range(OPEN)]

    # That's as many as one developer may make in a day.
    try:
        propose(OPEN)
        raise SystemExit("there's no end to one developer's proposals")
    except Refused as refusal:
        assert "You have 500 proposals" in str(refusal), refusal

    cases = dee.call("desk/load")["open"]
    assert len(cases) == OPEN
    assert len(cases[0]["earlier"]) == 1
    assert len(registrar.call("proposals/list")) == WITHDRAWN + OPEN
    assert ann.call("name_check/check", area_id=area, text=costly_name(OPEN))["rivals"]
    docket = registrar.call("case_files/open", id=ids[-1])["docket"]
    registrar.call("decisions/reject", seen=docket, note="That isn't a name.")
    assert len(registrar.call("desk/load")["open"]) == OPEN - 1


def run_numbered_roads(registrar, ann, dee):
    """Every County Road has the same Soundex code, so each proposal clashes with every street."""
    area = registrar.call("areas/add", name="County")
    registrar.call("streets/record", area_id=area, names=[f"County Road {n}" for n in range(1000)])
    for number in range(1000, 1000 + WITHDRAWN + OPEN):
        ann.call("proposals/propose", area_id=area, name=f"County Road {number}", plans=PLANS)

    cases = dee.call("desk/load")["open"]
    assert [it["summary"]["clash_count"] for it in cases] == [1000] * (WITHDRAWN + OPEN)
    assert len(dee.call("case_files/open", id=cases[0]["summary"]["id"])["clashes"]) == 1000


play(run_flood)
play(run_numbered_roads)
