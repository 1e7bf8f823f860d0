"""An area of 5,000 streets has to open within ten seconds, however alike they are."""
import itertools, time
from served_town import made_up_names, play

DIRECTIONS = ["NW", "NE", "SW", "SE"]
ENDINGS = """Alley Avenue Bend Circle Close Court Cove Drive Green Grove Hill Lane Loop Mews Park Path
Place Ridge Road Row Street Way""".split()


def ordinal(number):
    suffix = "th" if 11 <= number % 100 <= 13 else {1: "st", 2: "nd", 3: "rd"}.get(number % 10, "th")
    return f"{number}{suffix}"


def record(registrar, title, names):
    area = registrar.call("areas/add", name=title)
    for at in range(0, len(names), 1000):
        registrar.call("streets/record", area_id=area, names=names[at:at + 1000])
    return area


def open_list(reader, area):
    began = time.monotonic()
    register = reader.call("streets/register", area_id=area)
    seconds = time.monotonic() - began
    print(f"{register['area']}: {seconds * 1000:.0f} ms")
    assert seconds < 10
    return register["streets"]


def check_all_alike(streets, names):
    """Each names the first three others that were recorded, and counts them all."""
    assert [it["name"] for it in streets] == names
    for street in streets:
        assert street["look_alike_count"] == len(names) - 1, street
        assert street["look_alikes"] == [it for it in names[:4] if it != street["name"]][:3], street


def run_county_roads(registrar, ann, dee):
    names = [f"County Road {number}" for number in range(1, 5001)]
    area = registrar.call("areas/add", name="County")
    for at in range(0, 5000, 1000):
        registrar.call("pasted_lists/preview", area_id=area, text="\n".join(names[at:at + 1000]))
        registrar.call("streets/record", area_id=area, names=names[at:at + 1000])

    streets = open_list(registrar, area)
    check_all_alike(streets, names)
    registrar.call("streets/retire", area_id=area, id=streets[6]["id"], reason="Gone")
    check_all_alike(open_list(ann, area), names[:6] + names[7:])


def run_grid(registrar, ann, dee):
    endings = ["Street", "Avenue", "Court", "Terrace", "Place"]
    names = [f"{direction} {ordinal(number)} {ending}"
             for direction in DIRECTIONS for number in range(1, 200) for ending in endings]
    streets = open_list(ann, record(registrar, "Grid", names))
    assert len(streets) == 3980 and all(it["look_alike_count"] >= 19 for it in streets)


def first_5000(*parts):
    return [" ".join(words) for words in itertools.islice(itertools.product(*parts), 5000)]


def run_each_likeness(registrar, ann, dee):
    """Each way for names to be alike, and the names that take the most room and time to compare."""
    tails = first_5000(ENDINGS, ENDINGS, ENDINGS)
    lists = {
        "One stem": [f"NW NW N N Oak {tail}" for tail in tails],
        "One letter": [f"{word} {tail}" for tail in tails[:1250] for word in ["Pine", "Vine", "Wine", "Line"]],
        "One number": [f"{word} {tail}" for tail in tails[:2500] for word in ["5", "Fifth"]],
        "Long": [f"Doctor Martin Luther King Junior Memorial Route {n} Spur" for n in range(5000)],
        "Long aloud": [f"{'777 ' * 11}{n} Rd Rd Rd" for n in range(5000)],
        "Many stems": ["NW " * 6 + "N " * 3 + f"q z{n} " + "Rd " * 8 + "Rd" for n in range(5000)],
    }
    for title, names in lists.items():
        check_all_alike(open_list(ann, record(registrar, title, names)), names)


def run_near_misses(registrar, ann, dee):
    """These share most of their letters, or half a direction, and many pairs don't clash."""
    words = [name.split()[-2] for name in made_up_names(20000) if "Hill" not in name]
    lists = {
        "One tail": [f"{word} Martin Luther King Junior Memorial Parkway" for word in words],
        "One half": first_5000(["NW", "SW"], ENDINGS, ENDINGS, ENDINGS[:6]),
    }
    for title, names in lists.items():
        names = list(dict.fromkeys(names))[:5000]
        streets = open_list(ann, record(registrar, title, names))
        assert len(streets) == 5000 and all(it["look_alike_count"] < 4000 for it in streets)


play(run_county_roads)
play(run_grid)
play(run_each_likeness)
play(run_near_misses)
