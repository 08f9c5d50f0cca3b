# Writes a design by FORMAT.md, without the program's help. Lengths are in millimetres.
import struct
import zlib


def name(text):
    return bytes([len(text)]) + text.encode()


def thousandths(*numbers):
    return b"".join(struct.pack("<i", round(number * 1000)) for number in numbers)


def counted(items):
    return struct.pack("<I", len(items)) + b"".join(items)


# A panel is (grain, edges), an edge is (hem, segments), and a segment is (complex point, bow).
def write_design(panels, seams, roll, spacing=300):
    def edge(hem, segments):
        starts = [thousandths(point.real, point.imag, bow) for point, bow in segments]
        return name("edge") + thousandths(hem) + counted(starts)

    body = b"SAIL\1" + name("test") + thousandths(roll, 1, spacing)
    body += counted([name("felled") + thousandths(10, 20)])
    body += counted([
        name(f"p{at}") + thousandths(grain) + counted([edge(*each) for each in edges])
        for at, (grain, edges) in enumerate(panels)
    ])
    body += counted([struct.pack("<5I", 0, *seam) for seam in seams])
    with open("test.sail", "wb") as file:
        file.write(body + struct.pack("<I", zlib.crc32(body)))
