"""Drives the built server with far more than a town would have: 5,000 streets in one dispatch
area, 300 open proposals, and the largest submission. It prints how long each kind of call took at worst."""
from served_town import made_up_names, play

STREETS, PROPOSALS = 5000, 300


def run_town(registrar, ann, dee):
    area, names = registrar.call("areas/add", name="Metro"), made_up_names(STREETS + PROPOSALS + 150)
    for at in range(0, STREETS, 1000):
        batch = names[at:at + 1000]
        registrar.call("pasted_lists/preview", area_id=area, text="\n".join(batch))
        registrar.call("streets/record", area_id=area, names=batch)

    plans = {"development": "Sprawl", "location": "Everywhere", "meaning": ""}
    for name in names[STREETS:-150]:
        ann.call("proposals/propose", area_id=area, name=name, plans=plans)

    assert ann.call("name_check/check", area_id=area, text=names[0])["refusal"]
    assert len(dee.call("desk/load")["open"]) == PROPOSALS
    ready = next(it for it in registrar.call("proposals/list") if it["stage"] == "ready")
    docket = registrar.call("case_files/open", id=ready["id"])["docket"]
    registrar.call("decisions/approve", seen=docket, note="")
    assert len(ann.call("streets/register", area_id=area)["streets"]) == STREETS + 1
    run_submission(registrar, ann, area, names[-150:])


def run_submission(registrar, ann, area, names):
    typed = [names[at:at + 3] for at in range(0, 150, 3)]
    assert len(ann.call("choice_check/check", area_id=area, typed=typed)) == 50
    streets = [{"location": "x" * 200, "names": choices} for choices in typed]
    id = ann.call("submissions/submit", area_id=area, development="Sprawl", streets=streets)

    planned = registrar.call("submission_files/open", id=id)["streets"]
    at = next(at for at, it in enumerate(planned) if it["choices"][0]["stage"] == "ready")
    ann.call("decisions/withdraw", id=planned[at]["choices"][1]["id"])
    ann.call("choice_check/check_added", id=id, at=at, typed="Zinc Way")
    ann.call("submissions/add_choice", id=id, at=at, name="Zinc Way")
    docket = registrar.call("case_files/open", id=planned[at]["choices"][0]["id"])["docket"]
    registrar.call("decisions/approve", seen=docket, note="")
    assert ann.call("submission_files/letter", id=id)["lines"][at]["approval"]["name"] == typed[at][0]
    assert registrar.call("submission_files/list")[0]["named_count"] == 1


play(run_town)
