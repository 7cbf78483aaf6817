.masthead { display: flex; flex-wrap: wrap; align-items: center; gap: 6px 16px }
h1 { flex: 1; margin: 0; font-size: 1.6rem; white-space: nowrap }

nav, .levels, .stepper, .which { display: flex; align-items: center }
nav { gap: 12px }

.levels { padding: 3px; border-radius: 999px; background: light-dark(#ebe3d2, var(--card)) }

.levels a {
  padding: 5px 14px;
  border-radius: 999px;
  color: var(--foreground);
  font-weight: 550;
  text-decoration: none;
}

.levels a[aria-current] { background: var(--primary); color: var(--primary-foreground) }

.which { justify-content: center; gap: 4px; min-width: 4.2rem; font-weight: 600 }
.solved { display: flex; color: light-dark(#1c7c3c, #7cd992) }
.star { display: flex; color: light-dark(#a86a00, #f7ce55) }
.star :global(svg) { fill: #f7ce55 }
