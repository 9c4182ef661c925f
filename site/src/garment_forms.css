.garment-form { max-width: 44rem; padding: 1.5rem }
.roomy { width: 42rem }
.choices { display: flex; flex-flow: row wrap; gap: 0.6rem }

.kind { --picture-size: 4rem; position: relative; display: grid; grid-template-columns: 1fr; justify-items: center; gap: 0.3rem; padding: 0.5rem 0.7rem; border: 2px solid transparent; border-radius: 14px; cursor: pointer }
.kind input { position: absolute; inset: 0; width: 100%; height: 100%; margin: 0; opacity: 0; cursor: pointer }
.kind:has(:checked) { border-color: var(--ring); font-weight: 600 }
.kind:has(:focus-visible) { outline: 2px solid var(--ring); outline-offset: 2px }

.swatch { appearance: none; width: 2.2rem; height: 2.2rem; margin: 0; border: 1px solid #0003; border-radius: 50%; background: var(--fabric); cursor: pointer }
.swatch::before, .swatch::after { content: none }
.swatch:checked { box-shadow: 0 0 0 2px var(--card), 0 0 0 4px var(--ring) }
