@import "stet/look";

@palette { color: #5b4a9e; gray: warm }

:root {
  --font-size: 15px;
  --font-heading: "Iowan Old Style", Charter, "Palatino Linotype", Georgia, serif;
  --radius: 0.625rem;
  --tint: color-mix(in oklab, var(--primary) 10%, var(--card));
}

h1 { font-size: 1.9rem }
h2 { font-size: 1.25rem }

.brand { display: inline-flex; align-items: center; gap: 0.5rem; font-weight: 600; text-decoration: none }

/* A list in which each point has an icon, a title and a line of detail. */
.points { display: grid; gap: 1.1rem; margin: 0; padding: 0; list-style: none }
.points li { display: flex; gap: 0.85rem; font-weight: 600 }
.points li > svg { flex: none; width: 1.3rem; height: 1.3rem; margin-top: 0.1rem; color: var(--primary-text) }
.points small { display: block; color: var(--muted-foreground); font-size: 0.93em; font-weight: 400 }

.sign-in { width: 100%; max-width: 24rem; margin-inline: auto }
