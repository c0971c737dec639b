<?xml version="1.0" encoding="UTF-8"?>
<glyph name="n" format="2">
  <advance width="560"/>
  <unicode hex="006E"/>
  <anchor name="top" x="280" y="500"/>
  <outline>
    <contour>
      <point x="60" y="0" type="line"/>
      <point x="150" y="0" type="line"/>
      <point x="150" y="420" type="line"/>
      <point x="290" y="420" type="line"/>
      <point x="410" y="420"/>
      <point x="410" y="300" type="qcurve"/>
      <point x="410" y="0" type="line"/>
      <point x="500" y="0" type="line"/>
      <point x="500" y="300" type="line"/>
      <point x="500" y="500"/>
      <point x="290" y="500" type="qcurve"/>
      <point x="60" y="500" type="line"/>
    </contour>
  </outline>
</glyph>
