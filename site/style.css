@import "stet/look";

/* The build works out the page's colors from this one. `stet doc PAGE-PARTS.look` has the other settings, and the classes. */
@palette { color: #4f7358; gray: warm }

:root {
  --font-heading: "Iowan Old Style", "Palatino Linotype", Palatino, Georgia, "Liberation Serif", serif;
  --font-size: 1rem;
  --radius: 0.75rem;
  --background: light-dark(#faf7f1, #171815);
  --tint: color-mix(in srgb, var(--primary) 11%, var(--card));
  --paper: light-dark(#fbf3e2, #2b271d);
}

h1 { font-size: 2.125rem; font-weight: 500; letter-spacing: -0.01em }
h2, legend { font-family: var(--font-heading); font-size: 1.375rem; font-weight: 500 }
.brand { font-family: var(--font-heading); font-size: 1.2rem }
main .brand { display: flex; align-items: center; gap: 0.5rem; font-weight: 600; text-decoration: none }
.flow > section { border-block-start: 0 }
.eyebrow { font-size: 0.8125rem; font-weight: 600; letter-spacing: 0.06em; text-transform: uppercase }

/* ## Signing in */
.sign-in { padding: 2rem; width: 100%; max-width: 24rem; margin-inline: auto }
.signed-out { visibility: hidden }
.sign-in-again { width: 26rem; border: 0; background: none; box-shadow: none }
.sign-in-again[open] { display: grid; gap: 1rem }
.sign-in-again > .row { order: -1 }
.sign-in-again::backdrop { background: var(--background) }
.doorway { padding-block-start: 3rem }
.welcome { display: grid; grid-template-columns: repeat(auto-fit, minmax(min(100%, 20rem), 1fr)); gap: 3rem; align-content: center; align-items: center; max-width: 64rem; min-height: 100dvh; margin-inline: auto; padding: 2rem 1.25rem }
.welcome > .stack { --gap: 1.5rem }
.welcome h1 { font-size: clamp(2.125rem, 5vw, 3.25rem); line-height: 1.1 }
.welcome .stones { max-width: 26rem }


/* ## Connections */
.connections { display: grid; grid-template-columns: repeat(auto-fill, minmax(min(100%, 22rem), 1fr)); gap: 1.25rem; padding: 0; list-style: none }
.connections > li { position: relative; display: flex; flex-direction: column; gap: 1.5rem; padding: 1.5rem }
.connections .next { margin-block-start: auto }
.connections > li:hover { border-color: var(--primary) }
.connections h2 a { color: inherit; text-decoration: none }
.connections h2 a::after { content: ""; position: absolute; inset: 0 }
.connections .badge { align-self: start; justify-self: start }
.who { display: flex; align-items: center; gap: 1rem; overflow-wrap: anywhere }
.who .avatar { width: 3.25rem; height: 3.25rem; font-size: 1.2rem }

.connection { display: grid; grid-auto-flow: dense; grid-template-columns: minmax(0, 3fr) minmax(0, 2fr); gap: 1.25rem; align-items: start }
.connection > .stack { --gap: 1.25rem }
.connection > .own-answer { align-self: stretch; align-content: start }
.connection > .correspondence { grid-column: 1 }
.connection > .correspondence:empty { display: none }
.connection > .aside { grid-row: span 2 }
.leave { align-self: start; justify-self: start; margin-inline: 1.25rem; color: var(--muted-foreground) }
.support p { color: var(--muted-foreground) }
.invitation { padding: 2rem }
.invitation li + li { margin-block-start: 0.5rem }
.together { display: grid; align-self: stretch; align-content: center; gap: 2rem; padding: 2.5rem 2rem; text-align: center; background: linear-gradient(var(--tint), var(--card) 70%) }
.together h2 { font-size: 3.25rem; line-height: 1.2 }
.together hgroup p { max-width: 28rem; margin-inline: auto }
.together blockquote { text-wrap: balance }
.private { display: flex; align-items: center; gap: 0.375rem; font-size: 0.875rem }
.facts { display: grid; grid-template-columns: auto minmax(0, 1fr); gap: 0.5rem 1.25rem; overflow-wrap: anywhere }
.facts dt { max-width: 9rem; color: var(--muted-foreground); font-size: inherit; font-weight: 400 }
.facts dd { margin: 0 }
.reassurance { margin: 0; padding: 1rem 1.25rem; border-radius: var(--radius); background: var(--paper) }
.reassurance blockquote { margin: 0; padding: 0; border: 0; color: var(--foreground); font: italic 1.25rem/1.4 var(--font-heading); overflow-wrap: anywhere }
.reassurance figcaption { margin-block-start: 0.25rem; color: var(--muted-foreground); font-size: 0.875rem }

/* ## Letters */
.paper, .letter-box textarea { padding: 1.25rem; border-radius: var(--radius); background: var(--paper); font: 1.125rem/1.6 var(--font-heading) }
.paper { white-space: pre-wrap; overflow-wrap: anywhere }
.letters ul { margin: 0; padding: 0; list-style: none }
.letters li { display: grid; grid-template-columns: minmax(0, 1fr); gap: 0.75rem; margin: 0; padding-block: 0.75rem; border-block-start: 1px solid var(--border) }
.envelope { display: grid; grid-template-columns: auto minmax(0, 1fr) auto; align-items: center; gap: 0.75rem; overflow-wrap: anywhere }
.envelope small { display: block }
.envelope > .row { --gap: 0.25rem }
.letter-box form { max-width: none }
.letter-box textarea { width: 100%; min-height: 14rem; max-height: none }

/* ## Stepping stones */
.stones { display: grid; grid-template-columns: repeat(4, 1fr); margin: 0; padding: 0; list-style: none; pointer-events: none }
.stones li { position: relative; display: grid; justify-items: center; gap: 0.5rem; margin: 0; color: var(--muted-foreground); font-size: 0.875rem }
.stones li + li::before { content: ""; position: absolute; inset-block-start: 1.5rem; inset-inline: calc(-50% + 2rem) calc(50% + 2rem); border-block-start: 2px dotted var(--border) }
.stones li.reached::before { border-block-start: 2px solid var(--primary) }
.stones [aria-current] { color: var(--foreground); font-weight: 600 }
.stone { display: grid; place-items: center; width: 3.25rem; height: 3rem; border-radius: 55% 45% 52% 48% / 58% 54% 46% 42%; background: var(--muted); color: var(--muted-foreground); transition: background 0.6s, color 0.6s }
.stone svg { width: 1.3rem; height: 1.3rem }
.reached .stone { background: color-mix(in srgb, var(--primary) 22%, var(--card)); color: var(--primary-text) }
[aria-current] > .stone, :checked + .stone { background: var(--primary); color: var(--primary-foreground) }

/* ## Checking in */
.check-in { gap: 2.25rem; max-width: 52rem }
.check-in fieldset { display: grid; gap: 0.75rem; padding: 0; border: 0 }
.level-options { display: grid; grid-template-columns: repeat(auto-fit, minmax(9.5rem, 1fr)); gap: 0.75rem }
.interval-options { display: flex; flex-wrap: wrap; gap: 0.5rem }
:is(.level-options, .interval-options) label { position: relative; border: 1px solid var(--border); border-radius: var(--radius); background: var(--card); cursor: pointer }
:is(.level-options, .interval-options) label:has(:checked) { border-color: var(--primary); background: var(--tint) }
.level-options label { display: flex; flex-direction: column; align-items: start; gap: 0.375rem; padding: 1rem }
.level-options input { position: absolute; inset-block-start: 1rem; inset-inline-end: 1rem }
.interval-options label { padding: 0.5rem 0.875rem }
.check-in textarea { width: 100% }
.length { justify-self: end }
.suggestions { --gap: 0.5rem }
.suggestions button { border-radius: 2rem; font-weight: 400 }

@media (width < 52rem) {
  .connection { grid-template-columns: minmax(0, 1fr) }
  .connection > .aside { grid-row: auto }
  .together { padding: 1.75rem 1rem }
  .correspondence > .card { padding-inline: 0.75rem }
  .paper, .letter-box textarea { padding: 0.875rem }
}

/* ## The intermediary's screens */
.concerns { padding: 1.5rem; background: linear-gradient(var(--tint), var(--card) 6rem) }
.concerns .badge { font-family: var(--font-sans); vertical-align: middle }
.concerns .list:empty { display: none }
.concerns li { display: flex; flex-wrap: wrap; align-items: center; gap: 0.5rem 0.75rem }
.concerns li > div { flex: 1 1 13rem }
.concerns li > :last-child { margin-inline-start: auto }
.concerns small { white-space: normal }
.concerns a { color: inherit }
.introduction { max-width: 52rem }

/* ## The account */
.account { align-items: start }
