<?xml version="1.0" encoding="UTF-8"?>
<glyph name="o" format="2">
  <advance width="560"/>
  <unicode hex="006F"/>
  <anchor name="top" x="280" y="500"/>
  <outline>
    <contour>
      <point x="40" y="-10"/>
      <point x="520" y="-10"/>
      <point x="520" y="510"/>
      <point x="40" y="510"/>
    </contour>
    <contour>
      <point x="130" y="70"/>
      <point x="130" y="430"/>
      <point x="430" y="430"/>
      <point x="430" y="70"/>
    </contour>
  </outline>
</glyph>
