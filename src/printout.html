<style>
  body { font: 11pt sans-serif; max-width: 48em; margin: 1em auto; }
  section + section { break-before: page; margin-top: 4em; }
  svg { width: 100%; max-height: 13cm; border: 1px solid #888; }
  figure { margin: 1em 0; break-inside: avoid; }
  table { width: 100%; border-collapse: collapse; }
  th, td { padding: 0.3em 0.6em; border-bottom: 1px solid #ccc; text-align: left; }
  tr { break-inside: avoid; }
</style>
