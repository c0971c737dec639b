<?xml version="1.0" encoding="UTF-8"?>
<glyph name="T" format="2">
  <advance width="600"/>
  <unicode hex="0054"/>
  <outline>
    <contour>
      <point x="255" y="0" type="line"/>
      <point x="345" y="0" type="line"/>
      <point x="345" y="620" type="line"/>
      <point x="570" y="620" type="line"/>
      <point x="570" y="700" type="line"/>
      <point x="30" y="700" type="line"/>
      <point x="30" y="620" type="line"/>
      <point x="255" y="620" type="line"/>
    </contour>
  </outline>
</glyph>
