"""Anyone can become a developer. Here one proposes the names that cost the most to compare, beside
5,000 streets, and the officials still have to be able to work. The server stops a call that
computes for 10 seconds, so every call here has to finish in less."""
from served_town import Refused, made_up_names, play

STREETS, WITHDRAWN, OPEN = 5000, 200, 300
PLANS = {"development": "Junk", "location": "Nowhere", "meaning": ""}


def costly_name(number):
    """Each direction and each ending may be left out, and the initials give a second reading."""
    return "NW " * 7 + "N " * 3 + f"q z{number} " + "Rd " * 8 + "Rd"


def run_flood(registrar, ann, dee):
    area = registrar.call("areas/add", name="Metro")
    registrar.call("streets/record", area_id=area, names=made_up_names(STREETS) + ["Q Z Road"])

    def propose(number):
        return ann.call("proposals/propose", area_id=area, name=costly_name(number), plans=PLANS)

    for number in range(WITHDRAWN):
        ann.call("decisions/withdraw", id=propose(number))

    ids = [propose(number) for number in range(OPEN)]

    # That's as many as one developer may make in a day.
    try:
        propose(OPEN)
        raise SystemExit("there's no end to one developer's proposals")
    except Refused as refusal:
        assert "You have 500 proposals" in str(refusal), refusal

    cases = dee.call("desk/load")["open"]
    assert len(cases) == OPEN
    assert len(cases[0]["earlier"]) == 1
    assert len(registrar.call("proposals/list")) == WITHDRAWN + OPEN
    assert ann.call("name_check/check", area_id=area, text=costly_name(OPEN))["rivals"]
    docket = registrar.call("case_files/open", id=ids[-1])["docket"]
    registrar.call("decisions/reject", seen=docket, note="That isn't a name.")
    assert len(registrar.call("desk/load")["open"]) == OPEN - 1


def run_numbered_roads(registrar, ann, dee):
    """Every County Road has the same Soundex code, so each proposal clashes with every street."""
    area = registrar.call("areas/add", name="County")
    registrar.call("streets/record", area_id=area, names=[f"County Road {n}" for n in range(1000)])
    for number in range(1000, 1000 + WITHDRAWN + OPEN):
        ann.call("proposals/propose", area_id=area, name=f"County Road {number}", plans=PLANS)

    cases = dee.call("desk/load")["open"]
    assert [it["summary"]["clash_count"] for it in cases] == [1000] * (WITHDRAWN + OPEN)
    assert len(dee.call("case_files/open", id=cases[0]["summary"]["id"])["clashes"]) == 1000


def run_submissions(registrar, ann, dee, name):
    """Three of the largest submissions, whose names all resemble each other."""
    area = registrar.call("areas/add", name="Metro")
    roads = [f"County Road {n}" for n in range(1000)]
    registrar.call("streets/record", area_id=area, names=made_up_names(STREETS) + roads)
    for first in range(0, 450, 150):
        typed = [[name(n + rank) for rank in range(3)] for n in range(first, first + 150, 3)]
        ann.call("choice_check/check", area_id=area, typed=typed)
        streets = [{"location": "Nowhere", "names": names} for names in typed]
        id = ann.call("submissions/submit", area_id=area, development="Junk", streets=streets)

    assert len(dee.call("desk/load")["open"]) == 150
    assert len(dee.call("submission_files/open", id=id)["streets"]) == 50


def run_one_street(registrar, ann, dee):
    """One planned street gets a whole day's proposals as its choices."""
    area = registrar.call("areas/add", name="Metro")
    street = {"location": "Nowhere", "names": [costly_name(0)]}
    id = ann.call("submissions/submit", area_id=area, development="Junk", streets=[street])
    for number in range(1, WITHDRAWN + OPEN):
        choice = ann.call("submissions/add_choice", id=id, at=0, name=costly_name(number))
        ann.call("decisions/withdraw", id=choice)

    assert len(dee.call("desk/load")["open"]) == 1
    assert len(dee.call("submission_files/open", id=id)["streets"][0]["choices"]) == WITHDRAWN + OPEN


def run_ready_names(registrar, ann, dee):
    """Three of the largest submissions, with costly names that are all ready and all unlike."""
    area = registrar.call("areas/add", name="Metro")
    registrar.call("streets/record", area_id=area, names=made_up_names(STREETS))
    words = [f"{a}{b}o{c}{b}{c}{a}" for a in "aeiouy" for b in "bdlmr" for c in "bdlmr"]
    for first in range(0, 150, 50):
        names = [f"NW NW N N {word} J R Rd Rd Rd Rd" for word in words[first:first + 50]]
        streets = [{"location": "x" * 200, "names": [it, f"{it} 2", f"{it} 3"]} for it in names]
        id = ann.call("submissions/submit", area_id=area, development="Junk", streets=streets)
        listed = [it["id"] for it in registrar.call("submission_files/open", id=id)["to_approve"]]
        report = registrar.call("ready_names/approve", id=id, listed=listed, note="x" * 1000)
        assert report == {"approved": names, "skipped": []}, report
        assert ann.call("submission_files/letter", id=id)["overview"]["named_count"] == 50


play(run_flood)
play(run_numbered_roads)
play(lambda *people: run_submissions(*people, costly_name))
play(lambda *people: run_submissions(*people, lambda number: f"County Road {1000 + number}"))
play(run_one_street)
play(run_ready_names)
