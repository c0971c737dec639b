<?xml version="1.0" encoding="UTF-8"?>
<glyph name="c" format="2">
  <advance width="480"/>
  <unicode hex="0063"/>
  <anchor name="top" x="280" y="500"/>
  <outline>
    <contour>
      <point x="440" y="-10" type="line"/>
      <point x="440" y="70" type="line"/>
      <point x="280" y="70" type="line"/>
      <point x="130" y="70"/>
      <point x="130" y="430"/>
      <point x="280" y="430" type="qcurve"/>
      <point x="440" y="430" type="line"/>
      <point x="440" y="510" type="line"/>
      <point x="280" y="510" type="line"/>
      <point x="40" y="510"/>
      <point x="40" y="-10"/>
      <point x="280" y="-10" type="qcurve"/>
    </contour>
  </outline>
</glyph>
