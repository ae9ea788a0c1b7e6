@import "stet/look";

/* The build works out the page's colors from this one. `stet doc PAGE-PARTS.look` has the other settings, and the classes. */
@palette { color: #4f7358; gray: warm }

.sign-in { width: 100%; max-width: 24rem; margin-inline: auto }
.signed-out { visibility: hidden }
.sign-in-again { width: 26rem; border: 0; background: none; box-shadow: none }
.sign-in-again[open] { display: grid; gap: 1rem }
.sign-in-again > .row { order: -1 }
.sign-in-again::backdrop { background: var(--background) }
fieldset[name=code] { display: contents }


/* ## Connections */
.connections { display: grid; grid-template-columns: repeat(auto-fill, minmax(min(100%, 22rem), 1fr)); gap: 1.25rem; padding: 0; list-style: none }
.connections > li { position: relative }
.connections > li:hover { border-color: var(--primary) }
.connections h2 a { color: inherit; text-decoration: none }
.connections h2 a::after { content: ""; position: absolute; inset: 0 }
.connections .badge { align-self: start; justify-self: start }
.who { display: flex; align-items: center; gap: 1rem; overflow-wrap: anywhere }
.who .avatar { width: 3.25rem; height: 3.25rem; font-size: 1.2rem }
