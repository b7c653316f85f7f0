.history h2 { margin-block-end: .75rem; font-size: 1rem }
ol { display: grid; margin: 0; padding: 0; list-style: none }
li {
  position: relative; margin: 0; margin-inline-start: .3rem; padding-block-end: .9rem; padding-inline-start: 1rem;
  border-inline-start: 1px solid var(--border); font-size: .9rem;
}
li:last-child { border-color: transparent }
li::before {
  content: ""; position: absolute; inset-inline-start: -.28rem; top: .4rem;
  width: .5rem; height: .5rem; border-radius: 50%; background: var(--muted-foreground);
}
p { margin: 0; overflow-wrap: anywhere; white-space: pre-line }
