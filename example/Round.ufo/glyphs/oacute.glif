<?xml version="1.0" encoding="UTF-8"?>
<glyph name="oacute" format="2">
  <advance width="560"/>
  <unicode hex="00F3"/>
  <outline>
    <component base="o"/>
    <component base="acutecomb" xOffset="280"/>
  </outline>
</glyph>
