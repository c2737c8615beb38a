.preview { display: grid; flex: 1; place-items: center; padding-block: 0.5rem }
.preview :global(svg) { max-height: 11rem }
