.welcome { max-width: 58rem }
.welcome hgroup { text-align: center; margin-block: 1rem }
.welcome h1 { display: flex; justify-content: center; align-items: center; gap: 0.4em }
.welcome hgroup p { margin-inline: auto; font-size: 1.15rem }

.sides { display: flex; flex-wrap: wrap-reverse; justify-content: center; align-items: center; gap: 2rem 4rem }
.sides figure { flex: 0 1 22rem; margin: 0 }
.sides figcaption { margin-top: 0.6rem; font-size: 0.875rem; text-align: center }
.sides :global(.sign-in) { margin: 0 }

.steps {
  display: grid;
  grid-template-columns: repeat(auto-fit, minmax(11rem, 1fr));
  gap: 1.25rem;
  padding: 0;
  list-style: none;
}

.steps li { margin: 0; padding-top: 0.6rem; border-top: 6px solid var(--ink) }
.steps p { color: var(--muted-foreground) }
