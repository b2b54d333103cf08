<style>
  body { margin: 0; font: 14pt Georgia, serif }
  section { position: relative; display: grid; place-content: center; height: 98vh; text-align: center }
  section + section { break-before: page }
  h1 { font-size: 22pt; letter-spacing: .08em; text-transform: uppercase }
  footer { position: absolute; right: 1em; bottom: 1em; font-family: monospace }
  @media screen { section { border-bottom: 1px dashed gray } }
</style>
