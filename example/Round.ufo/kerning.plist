<?xml version="1.0" encoding="UTF-8"?>
<!DOCTYPE plist PUBLIC "-//Apple//DTD PLIST 1.0//EN" "http://www.apple.com/DTDs/PropertyList-1.0.dtd">
<plist version="1.0">
<dict>
	<key>T</key>
	<dict>
		<key>public.kern2.round</key>
		<integer>-90</integer>
	</dict>
</dict>
</plist>
