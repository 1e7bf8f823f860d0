"""Drives the built server with far more than a town would have: 5,000 streets in one dispatch
area, and 300 open proposals. It prints how long each kind of call took at worst."""
from served_town import made_up_names, play

STREETS, PROPOSALS = 5000, 300


def run_town(registrar, ann, dee):
    area, names = registrar.call("areas/add", name="Metro"), made_up_names(STREETS + PROPOSALS)
    for at in range(0, STREETS, 1000):
        batch = names[at:at + 1000]
        registrar.call("pasted_lists/preview", area_id=area, text="\n".join(batch))
        registrar.call("streets/record", area_id=area, names=batch)

    plans = {"development": "Sprawl", "location": "Everywhere", "meaning": ""}
    for name in names[STREETS:]:
        ann.call("proposals/propose", area_id=area, name=name, plans=plans)

    assert ann.call("name_check/check", area_id=area, text=names[0])["refusal"]
    assert len(dee.call("desk/load")["open"]) == PROPOSALS
    ready = next(it for it in registrar.call("proposals/list") if it["stage"] == "ready")
    docket = registrar.call("case_files/open", id=ready["id"])["docket"]
    registrar.call("decisions/approve", seen=docket, note="")
    assert len(ann.call("streets/register", area_id=area)["streets"]) == STREETS + 1


play(run_town)
