#!/usr/bin/env python3
# Plans the most guests in the largest room with the built program, $PROGRAM, and reads the drawing
# back with another XML parser.
import json
import os
import subprocess
from collections import Counter
from xml.etree import ElementTree

SVG = "{http://www.w3.org/2000/svg}"

event = {
    "title": "Inês & <Tiago> \u0007",
    "guests": 10000,
    "outline": [[0, 0], [200, 0], [200, 200], [0, 200]],
    "pillars": [{"at": [x, y], "diameter": 0.7} for x in range(10, 200, 10) for y in range(10, 200, 10)],
    "dance_floor": {"at": [105, 105], "size": [8, 8]},
    "kitchen": {"at": [0, 100], "width": 2},
    "exits": [{"at": [200, 100], "width": 2}, {"at": [100, 0], "width": 2}, {"at": [55, 200], "width": 0.8}],
    "tables": [
        {"diameter": 1.8, "seats": 10, "count": 600},
        {"diameter": 1.5, "seats": 8, "count": 400},
        {"size": [2.4, 0.8], "seats": 8, "count": 300},
    ],
}

summary = subprocess.run(
    [os.environ["PROGRAM"], "-", "--out", "plan.svg", "--save", "agreed.json"],
    input=json.dumps(event), stdout=subprocess.PIPE, encoding="utf-8", check=True,
).stdout
assert "Fits: 10,000 guests at 1,100 tables." in summary, summary


def tables_in(drawing):
    return [group for group in drawing.iter(SVG + "g") if group.get("id", "").startswith("table-")]


drawing = ElementTree.parse("plan.svg").getroot()
tables = tables_in(drawing)
assert [table.find(f".//{SVG}text").text for table in tables] == [str(n) for n in range(1, 1101)]
assert sum(rect.get("class") == "chair" for rect in drawing.iter(SVG + "rect")) == 10000

# A long table's top has no radius.
radii = Counter(table.find(f"{SVG}g[@fill='white']")[0].get("r") for table in tables)
assert radii == {"900": 600, "750": 400, None: 100}, radii

# The saved plan gives the same tables again, with each one's shape, place and chairs.
summary = subprocess.run(
    [os.environ["PROGRAM"], "agreed.json", "--out", "again.svg"],
    stdout=subprocess.PIPE, encoding="utf-8", check=True,
).stdout
assert "Fits: 10,000 guests at 1,100 tables.\nFixed in place: 1,100 tables." in summary, summary


def parts(table):
    return [part.attrib for part in table.iter() if part.tag != SVG + "g"]


again = tables_in(ElementTree.parse("again.svg").getroot())
assert [parts(table) for table in again] == [parts(table) for table in tables]
