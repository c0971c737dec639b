<?xml version="1.0" encoding="UTF-8"?>
<!DOCTYPE plist PUBLIC "-//Apple//DTD PLIST 1.0//EN" "http://www.apple.com/DTDs/PropertyList-1.0.dtd">
<plist version="1.0">
<dict>
	<key>T</key>
	<string>T_.glif</string>
	<key>acutecomb</key>
	<string>acutecomb.glif</string>
	<key>c</key>
	<string>c.glif</string>
	<key>en-cy</key>
	<string>en-cy.glif</string>
	<key>es-cy</key>
	<string>es-cy.glif</string>
	<key>n</key>
	<string>n.glif</string>
	<key>o</key>
	<string>o.glif</string>
	<key>o-cy</key>
	<string>o-cy.glif</string>
	<key>oacute</key>
	<string>oacute.glif</string>
	<key>omicron</key>
	<string>omicron.glif</string>
</dict>
</plist>
