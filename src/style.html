<style>
  body { max-width: 72rem; margin: 2rem auto; padding: 0 1.5rem; font: 15px/1.5 system-ui, sans-serif; color: #222; background: #fff }
  h1 { margin-bottom: 0 }
  h2 { margin: 0; font-size: 1.1rem }
  p { margin-top: 0; color: #666 }
  section { padding: 1rem 0; border-top: 1px solid #ddd; break-inside: avoid }
  ul { margin: 0.25rem 0 0; padding-left: 1.2rem }
  svg { overflow: visible }
  svg.parts { position: absolute }
  svg.word { height: 9rem; max-width: 100%; margin-right: 3rem; fill: #111 }
  svg.before { fill: #b4b4b4 }
  svg.after .affected { fill: #c8361d }
</style>
