.dossier { position: relative; display: grid; gap: 0.3rem; padding: 0.6rem 0.75rem; border-radius: var(--radius); background: var(--space) }
.close { position: absolute; top: 0.3rem; right: 0.3rem }
header, .hold, .hold span { display: flex; align-items: center; gap: 0.2rem 0.5rem }
.hold { flex-wrap: wrap }
.hold span { gap: 0.15rem }
p { margin: 0 }
small { color: var(--muted-foreground) }
.belief { display: grid; grid-template-columns: 8.5rem 1fr 1.2rem; align-items: center; gap: 0.4rem; text-align: end }

/* The notch is at two fifths, where trust begins. */
.bar { position: relative; height: 0.5rem; border-radius: 1rem; background: var(--secondary) }
.bar::after { content: ""; position: absolute; inset: -2px auto -2px 40%; width: 1px; background: var(--foreground) }
.bar i { display: block; height: 100%; border-radius: inherit; background: var(--good); transition: width 0.4s }
