"""An area of 5,000 streets has to open within ten seconds, however alike they are."""
import time
from served_town import play

DIRECTIONS = ["NW", "NE", "SW", "SE"]


def ordinal(number):
    suffix = "th" if 11 <= number % 100 <= 13 else {1: "st", 2: "nd", 3: "rd"}.get(number % 10, "th")
    return f"{number}{suffix}"


def record(registrar, title, names):
    area = registrar.call("areas/add", name=title)
    for at in range(0, len(names), 1000):
        registrar.call("streets/record", area_id=area, names=names[at:at + 1000])
    return area


def open_list(reader, area):
    began = time.monotonic()
    register = reader.call("streets/register", area_id=area)
    seconds = time.monotonic() - began
    print(f"{register['area']}: {seconds * 1000:.0f} ms")
    assert seconds < 10
    return register["streets"]


def check_all_alike(streets, names):
    """Each names the first three others that were recorded, and counts them all."""
    assert [it["name"] for it in streets] == names
    for street in streets:
        assert street["look_alike_count"] == len(names) - 1, street
        assert street["look_alikes"] == [it for it in names[:4] if it != street["name"]][:3], street


def run_county_roads(registrar, ann, dee):
    names = [f"County Road {number}" for number in range(1, 5001)]
    area = registrar.call("areas/add", name="County")
    for at in range(0, 5000, 1000):
        registrar.call("pasted_lists/preview", area_id=area, text="\n".join(names[at:at + 1000]))
        registrar.call("streets/record", area_id=area, names=names[at:at + 1000])

    streets = open_list(registrar, area)
    check_all_alike(streets, names)
    registrar.call("streets/retire", area_id=area, id=streets[6]["id"], reason="Gone")
    check_all_alike(open_list(ann, area), names[:6] + names[7:])


def run_grid(registrar, ann, dee):
    endings = ["Street", "Avenue", "Court", "Terrace", "Place"]
    names = [f"{direction} {ordinal(number)} {ending}"
             for direction in DIRECTIONS for number in range(1, 200) for ending in endings]
    streets = open_list(ann, record(registrar, "Grid", names))
    assert len(streets) == 3980 and all(it["look_alike_count"] >= 19 for it in streets)


play(run_county_roads)
play(run_grid)
