import codec
import ./design_writer { encode }

fn tiny_design() -> Design {
  segments: Segments = [Segment { x: 0, y: -1, bow: 2 }, Segment { x: 256, y: 0 }]
  Design {
    name: "j",
    roll_width: 1,
    tolerance: 2,
    mark_spacing: 10_000,
    kinds: [SeamKind { name: "k", first: 3, second: 4 }],
    panels: [Panel { name: "p", grain: -2, edges: [Edge { name: "e", hem: 5, segments }] }],
    seams: [
      Seam { kind: 6, first: EdgeId { panel: 7, edge: 8 }, second: EdgeId { panel: 9, edge: 10 } },
    ],
  }
}

// The tiny design without its checksum, worked by hand from FORMAT.md.
fn tiny_body() -> List<u8> {
  hex = """
    5341494c 01 016a 01000000 02000000 10270000
    01000000 016b 03000000 04000000
    01000000 0170 feffffff 01000000 0165 05000000 02000000
    00000000 ffffffff 02000000 00010000 00000000 00000000
    01000000 06000000 07000000 08000000 09000000 0a000000
    """
  codec.from_hex(hex.words().list().join("")) else panic("the sample is hex")
}

fn with_checksum(body: [u8]) -> List<u8> { concat([body, crc.crc32(0, body).le_bytes()]) }

fn with_bytes_at(offset: Size, bytes: [u8]) -> List<u8> {
  var body = tiny_body()
  body[offset..offset + bytes.size].copy_from(bytes)
  with_checksum(body)
}

test "the format, worked by hand" {
  expect encode(tiny_design()) == with_checksum(tiny_body())
  expect decode(with_checksum(tiny_body())) == tiny_design()
}

test "a design reads back as it was written" (design: Design) {
  expect decode(encode(design)) == design
}

test "a file with any bit flipped, or cut short anywhere, is refused" {
  file = encode(tiny_design())
  for at in 0..file.size {
    expect decode(file[..at]) fails _
    for bit in 0..8 {
      var damaged = copy file
      damaged[at] ^= u8(1) << bit
      expect decode(damaged) fails _
    }
  }
}

test "a file with a good checksum is read exactly, or refused" (position: u8, byte: u8) {
  file = with_bytes_at(Int(position) % tiny_body().size, [byte])
  design = decode(file) catch _ { return }
  expect encode(design) == file
}

test "a refusal says what's wrong and where" {
  expect decode("0\nSECTION\n") fails :not_a_design
  expect decode(with_bytes_at(4, [2])) fails :unknown_version(2)
  expect decode(tiny_body()) fails :wrong_checksum
  expect decode(with_checksum(concat([tiny_body(), "x"]))) fails :trailing_bytes(105)
  expect decode(with_bytes_at(81, [255, 255, 255, 255])) fails :cut_short
  expect decode(with_bytes_at(6, "\n")) fails :bad_field(:name_text, 5)
  expect decode(with_bytes_at(6, [255])) fails :bad_field(:name_text, 5)
  expect decode(with_bytes_at(7, [0])) fails :bad_field(:roll_width, 7)
  expect decode(with_bytes_at(14, [255])) fails :bad_field(:tolerance, 11)
  expect decode(with_bytes_at(15, [15])) fails :bad_field(:spacing, 15)
  expect decode(with_bytes_at(28, [255])) fails :bad_field(:allowance, 25)
  expect decode(with_bytes_at(42, [0])) fails :bad_field(:grain, 39)
  expect decode(with_bytes_at(43, [0])) fails :bad_field(:edges, 43)
  expect decode(with_bytes_at(53, [0])) fails :bad_field(:segments, 53)
  expect decode(with_bytes_at(60, [127])) fails :bad_field(:coordinate, 57)
}
