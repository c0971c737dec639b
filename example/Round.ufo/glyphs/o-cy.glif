<?xml version="1.0" encoding="UTF-8"?>
<glyph name="o-cy" format="2">
  <advance width="560"/>
  <unicode hex="043E"/>
  <outline>
    <component base="o"/>
  </outline>
</glyph>
