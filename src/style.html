<style>
  body { max-width: 42rem; margin: 2rem auto; padding: 0 1rem; font: 1rem/1.5 system-ui, sans-serif; color: #1c2430; overflow-wrap: anywhere; }
  h1 { margin-bottom: 0; line-height: 1.2; }
  h2 { margin-top: 2rem; font-size: 1.1rem; }
  li { margin-bottom: 0.5rem; }
  small { display: block; color: #566070; }
  table { width: 100%; border-collapse: collapse; }
  th, td { padding: 0.4rem 0.5rem 0.4rem 0; border-bottom: 1px solid #d8dde4; text-align: left; }
  details { margin-top: 2rem; }
  summary { cursor: pointer; }
  button { padding: 0.6rem 1.4rem; border: 0; border-radius: 6px; background: #1d5bbf; color: white; font: inherit; cursor: pointer; }
  details button { background: #b3261e; }
  label input { display: block; box-sizing: border-box; width: 100%; margin: 0.25rem 0 1rem; padding: 0.5rem; font: inherit; }
  .status, .problem { padding: 0.75rem 1rem; border-radius: 6px; background: #e9f0fb; }
  .problem { background: #fceceb; }
</style>
