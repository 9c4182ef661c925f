.measure { display: grid; gap: 3px }

.lengths { display: flex; height: 2.2rem; border-radius: 6px; outline: 1px dashed var(--input); outline-offset: -1px }
.lengths > span { position: relative; display: grid; flex: none; align-items: center; overflow: hidden; border-radius: 6px; background: var(--fabric); box-shadow: inset 0 0 0 1px #0002; transition: width 0.3s }

/* The words are dark on a light cloth, and light on a dark one. */
.lengths span span { overflow: hidden; padding-inline: 0.5rem; color: oklch(from var(--fabric) clamp(0.2, (0.65 - l) * 100, 1) 0 0); font-size: 0.85rem; font-weight: 600; text-overflow: ellipsis; white-space: nowrap }

.tape {
  display: flex;
  height: 2rem;
  border-radius: 3px;
  background: linear-gradient(to left, #5c4a12 1px, transparent 0) 0 0 / var(--notch) 7px repeat-x, #f5d565;
  color: #3d300a;
  font-size: 0.75rem;
  font-weight: 600;
}
.tape span { display: flex; flex: none; align-items: end; justify-content: end; padding: 0 0.3rem 0.15rem; border-inline-end: 1px solid #5c4a12; white-space: nowrap }
