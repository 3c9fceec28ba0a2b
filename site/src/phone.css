.phone {
  display: flex;
  flex-direction: column;
  gap: .7em;
  width: 100%;
  max-width: 17em;
  min-height: 23em;
  padding: .7em 1.1em 1.3em;
  border: .4em solid light-dark(#2b2a38, #55546a);
  border-radius: 2em;
  background: linear-gradient(color-mix(in oklab, var(--primary) 10%, var(--card)), var(--card) 45%);
  box-shadow: 0 .6em 1.4em -.7em #0007;
  color: var(--foreground);
  font-size: .8125rem;
  line-height: 1.35;
  text-align: start;
}
.phone.large { min-height: 29em; font-size: 1rem }
.phone::before { content: ""; align-self: center; width: 4em; height: .5em; margin-block-end: 1em; border-radius: 1em; background: light-dark(#2b2a38, #55546a) }

.line { margin: 0; border-radius: .5em }
.as-heading { font-size: 1.35em; font-weight: 700; line-height: 1.2 }
.as-field { padding: .55em .75em; border: 1px solid var(--border); background: var(--background); color: var(--muted-foreground) }
.as-button { padding: .6em .9em; border-radius: 1.4em; background: var(--primary); color: var(--primary-foreground); font-weight: 600; text-align: center }
.as-link { color: var(--primary-text); text-align: center; text-decoration: underline }
.marked { outline: 3px solid light-dark(#e09a00, #ffc94d); outline-offset: 3px }

/* The first button, and whatever follows it, sits at the foot of the phone. */
.as-button { margin-block-start: auto }
.as-button ~ .as-button { margin-block-start: 0 }
