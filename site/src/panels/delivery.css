figure, blockquote, p { margin: 0; }
blockquote { padding: 0; border: 0; color: inherit; font: italic 1.4rem / 1.2 var(--font-heading); }
figcaption { margin-top: 0.3rem; color: var(--muted-foreground); }
