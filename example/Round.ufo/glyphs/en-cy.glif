<?xml version="1.0" encoding="UTF-8"?>
<glyph name="en-cy" format="2">
  <advance width="560"/>
  <unicode hex="043D"/>
  <outline>
    <contour>
      <point x="60" y="0" type="line"/>
      <point x="150" y="0" type="line"/>
      <point x="150" y="215" type="line"/>
      <point x="410" y="215" type="line"/>
      <point x="410" y="0" type="line"/>
      <point x="500" y="0" type="line"/>
      <point x="500" y="500" type="line"/>
      <point x="410" y="500" type="line"/>
      <point x="410" y="295" type="line"/>
      <point x="150" y="295" type="line"/>
      <point x="150" y="500" type="line"/>
      <point x="60" y="500" type="line"/>
    </contour>
  </outline>
</glyph>
