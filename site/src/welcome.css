.hero { display: grid; gap: 2rem 4rem; align-items: center; padding-block: 2rem }
.hero h1 { font-size: clamp(2.2rem, 5vw, 3.6rem); line-height: 1.05 }
.hero p { max-width: 34rem; font-size: 1.15rem; color: var(--muted-foreground) }

@media (min-width: 56rem) {
  .hero { grid-template-columns: minmax(0, 1fr) 24rem }
}
