<style>
  body { font: 1.125rem/1.4 system-ui, sans-serif; color: #111; background: #fff; }
  body { max-width: 40rem; margin: 0 auto; padding: 0.75rem; overflow-wrap: anywhere; }
  header { padding: 0.75rem 1rem; border-radius: 0.5rem; color: #fff; background: #333; }
  header.in-force { background: #14612e; }
  header.not-in-force { background: #a31515; }
  h1, header p { margin: 0; }
  h2 { margin: 0; font-size: 1.125rem; }
  h3 { margin: 0.75rem 0 0; font-size: 1rem; }
  h3 + p { margin: 0; }
  section { padding: 1rem 0; border-bottom: 2px solid #111; }
  dl { display: grid; grid-template-columns: 1fr 1fr auto; gap: 0.75rem; margin: 0.5rem 0; }
  dt, footer { font-size: 0.9rem; color: #444; }
  dd { margin: 0; font-size: 1.6rem; font-weight: bold; }
  ul { margin: 0; padding-left: 1.25rem; }
  form { display: grid; gap: 0.5rem; margin-top: 1rem; }
  input, select, button { font: inherit; padding: 0.75rem; min-width: 0; }
</style>
