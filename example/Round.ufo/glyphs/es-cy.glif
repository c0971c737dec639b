<?xml version="1.0" encoding="UTF-8"?>
<glyph name="es-cy" format="2">
  <advance width="480"/>
  <unicode hex="0441"/>
  <outline>
    <component base="c"/>
  </outline>
</glyph>
