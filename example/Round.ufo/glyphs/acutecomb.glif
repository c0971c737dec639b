<?xml version="1.0" encoding="UTF-8"?>
<glyph name="acutecomb" format="2">
  <advance width="0"/>
  <unicode hex="0301"/>
  <anchor name="_top" x="0" y="500"/>
  <outline>
    <contour>
      <point x="-50" y="570" type="line"/>
      <point x="20" y="570" type="line"/>
      <point x="130" y="720" type="line"/>
      <point x="30" y="720" type="line"/>
    </contour>
  </outline>
</glyph>
