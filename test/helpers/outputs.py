# Reads back the cutting files and pictures that the program writes. Lengths are in millimetres.
from xml.etree import ElementTree

from .design_file import write_design
from .program import run


# Writes a design, draws it as test.svg, cuts it as test.dxf, and returns the pieces that are cut.
def cut(panels, seams, roll, spacing=300):
    write_design(panels, seams, roll, spacing)
    run("draw", "test.sail", "-o", "test.svg")
    run("cut", "test.sail", "-o", "test.dxf")
    return read_pieces("test.dxf")


# Returns each piece's rings by layer, and its marks' strokes and numbers by their text. A number is
# its centre and its height. A SEW ring starts a piece, and its last CUT ring is the outer one.
def read_pieces(path):
    with open(path) as file:
        lines = file.read().splitlines()
    entities = []
    for code, value in zip(lines[::2], lines[1::2]):
        if code == "0":
            entities.append({})
        if entities:
            entities[-1][int(code)] = value
    assert entities[-1][0] == "EOF"

    def point(entity, code):
        return complex(float(entity[code]), float(entity[code + 10]))

    pieces = []
    for before, entity in zip(entities, entities[1:]):
        if entity[0] == "POLYLINE" and entity[8] == "SEW":
            piece = {"SEW": [], "openings": [], "marks": {}, "numbers": {}}
            pieces.append(piece)
        elif entity[0] == "POLYLINE":
            start_cut(piece, [])
        elif entity[0] == "VERTEX":
            piece[entity[8]].append(point(entity, 10))
        elif before.get(8) == "MARK":
            assert entity[1] not in piece["marks"]
            piece["marks"][entity[1]] = (point(before, 10), point(before, 11))
            piece["numbers"][entity[1]] = (point(entity, 11), float(entity[40]))
        elif before.get(8) == "GRAIN":
            piece["name"] = (entity[1], (point(entity, 11), float(entity[40])))
    return pieces


def start_cut(piece, ring):
    if "CUT" in piece:
        piece["openings"].append(piece["CUT"])
    piece["CUT"] = ring


# Returns the same from the picture, where y points down and a font is 1.4 times its digits' height.
def read_picture(path):
    def points(element):
        return [complex(*map(float, pair.split(","))) for pair in element.get("points").split()]

    def words(element):
        height = float(element.get("font-size")) / 1.4
        return complex(float(element.get("x")), float(element.get("y")) - height / 2), height

    pieces, elements = [], list(ElementTree.parse(path).getroot())
    for before, element in zip(elements, elements[1:]):
        if element.get("stroke") == "#8090a0":
            pieces.append({"SEW": points(element), "openings": [], "marks": {}, "numbers": {}})
        elif element.tag.endswith("polygon"):
            start_cut(pieces[-1], points(element))
        elif before.get("stroke") == "#0060d0":
            pieces[-1]["marks"][element.text] = points(before)
            pieces[-1]["numbers"][element.text] = words(element)
        elif before.get("stroke") == "#208040":
            pieces[-1]["name"] = (element.text, words(element))
    return pieces
