fn read(body: Str) -> Glyph { parse(`<glyph name="a" format="2">` + body + "</glyph>") }

fn outline(body: Str) -> Glyph { read("<outline>{body}</outline>") }

fn corner(x: Int, y: Int) -> Text { "<point x='{x}' y='{y}' type='line'/>" }

test "reads the width, characters, outline, parts and anchors" {
  drawn = read(`
    <advance width="500.5"/><unicode hex="00E1"/><anchor name="top" x="1" y="-2"/>
    <outline>
      <component base="acute" xScale="0.5" yOffset="20"/>
      <contour><point x="0" y="0" type="qcurve"/><point x="3" y="4"/></contour>
    </outline>
    `)
  expect drawn == Glyph {
    width: 500_500,
    characters: ['á'],
    contours: [[Point { x: 0, y: 0, kind: :qcurve }, Point { x: 3000, y: 4000, kind: :offcurve }]],
    parts: [Part { base: "acute", x_scale: 500_000, y: 20_000 }],
    anchors: [Anchor { name: "top", x: 1000, y: -2000 }],
  }
}

test "each number of a part's placement, and the height, goes in its own field" {
  drawn = read(`
    <advance height="7"/>
    <outline>
      <component base="a" xScale="1.5" xyScale="2" yxScale="3" yScale="4" xOffset="5" yOffset="6"/>
    </outline>
    `)
  part = Part {
    base: "a",
    x_scale: 1_500_000,
    xy_scale: 2_000_000,
    yx_scale: 3_000_000,
    y_scale: 4_000_000,
    x: 5000,
    y: 6000,
  }

  expect drawn == Glyph { height: 7000, parts: [part] }
}

test "another editor's way of writing a shape gives the same glyph" {
  plain = read(`
    <advance width="500"/><unicode hex="0041"/><unicode hex="0391"/>
    <anchor name="top" x="0" y="700"/><anchor name="bottom" x="0" y="0"/>
    <outline>
      <component base="a"/><component base="b"/>
      <contour><point x="0" y="0" type="line"/><point x="9" y="0" type="line"/></contour>
      <contour><point x="5" y="5" type="line"/></contour>
    </outline>
    `)
  ornate = "\u{feff}" + `
    <?xml version='1.0' encoding='UTF-8'?>
    <!-- saved at noon -->
    <glyph format='1' name='a'>
      <unicode hex='391'/><unicode hex='41'/><advance height='0' width='5e2'/>
      <note>Ask Ann</note><guideline x='3'/>
      <outline>
        <contour/>
        <contour><point name='top' type='move' x='-0.0' y='700.0'/></contour>
        <contour><point name='bottom' type='move' x='0' y='0'/></contour>
        <contour identifier='k'><point y='5' x='5.00000001' type='line' smooth='yes'/></contour>
        <contour><point x='9' y='0' type='line' name='n'/><point x='0' y='0' type='line'/></contour>
        <component base='&#98;' xScale='1.0' xOffset='0'/><component base='a'></component>
      </outline>
      <lib><dict><key>changed</key><string>today</string></dict></lib>
    </glyph>
    `
  expect parse(ornate) == plain
}

type Coordinate = Int where 0 <= it <= 1  // With so few, a contour often repeats its points.

test "a closed contour is the same from any start" (ring: List<(Coordinate, Coordinate)>) {
  points = ring.map(((x, y)) => corner(x, y))
  drawn = outline("<contour>{points.join("")}</contour>")
  var rotations = List<Contour>()
  for start in 0..ring.size {
    turned = points[start..] + points[..start]
    expect outline("<contour>{turned.join("")}</contour>") == drawn
    rotations.push((ring[start..] + ring[..start]).map(((x, y)) => {
      Point { x: x * 1000, y: y * 1000, kind: :line }
    }))
  }

  expect drawn.contours.all(contour => rotations.has(contour))
}

test "a contour's direction and a small move both count" {
  (a, b, c) = (corner(0, 0), corner(9, 0), corner(9, 9))
  drawn = outline("<contour>{a}{b}{c}</contour>")
  expect outline("<contour>{a}{c}{b}</contour>") != drawn
  expect outline("<contour>{a}{b}<point x='9.001' y='9' type='line'/></contour>") != drawn
}

test "a contour or a part that's doubled counts, and so does a lone point, but not a doubled character" {
  item = each(
    "<contour>{corner(0, 0)}{corner(9, 0)}</contour>",
    "<contour>{corner(0, 0)}</contour>",
    "<component base='a'/>",
  )
  expect outline(item) != outline("") and outline(item.repeat(2)) != outline(item)
  expect read("<unicode hex='61'/>".repeat(2)) == read("<unicode hex='61'/>")
}

test "an open contour keeps its start" {
  drawn = outline("<contour><point x='9' y='9' type='move'/>{corner(0, 0)}</contour>")
  expect drawn.contours
    == [[Point { x: 9000, y: 9000, kind: :move }, Point { x: 0, y: 0, kind: :line }]]
}

test "a malformed glyph is refused" {
  expect parse(
    each("", "<glyph", "<glyph><outline>", "<plist/>", "<glyph/><glyph/>")
  ) fails Malformed { .. }
  expect parse([0xff]) fails Malformed { why: "it isn't UTF-8" }
}

test "a malformed value is refused" {
  body = each(
    "<advance width='wide'/>",
    "<advance width='nan'/>",
    "<advance width='1e300'/>",
    "<unicode hex='D800'/>",
    "<unicode hex='110000'/>",
    "<outline><component/></outline>",
    "<outline><contour><point x='1'/></contour></outline>",
    "<outline><contour><point x='1' y='1' type='arc'/></contour></outline>",
  )
  expect read(body) fails Malformed { .. }
}

test "a damaged file is read or refused, and a file that's cut short is refused" (
  position: u16,
  byte: u8,
) {
  whole =
    `<glyph format="2"><advance width="5"/><unicode hex="61"/><anchor name="top" x="1" y="2"/>`
      + "<outline><component base='b' xScale='2'/><contour>{corner(1, 2)}</contour></outline></glyph>"
  at = Int(position) % whole.size
  expect parse(whole.bytes[..at]) fails Malformed { .. }

  var damaged = copy whole.bytes
  damaged[at] = byte
  _ = parse(damaged) catch Malformed(_) { Glyph {} }
}
