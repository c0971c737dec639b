<?xml version="1.0" encoding="UTF-8"?>
<glyph name="omicron" format="2">
  <advance width="560"/>
  <unicode hex="03BF"/>
  <outline>
    <component base="o"/>
  </outline>
</glyph>
