.preview :global(svg) { max-height: 14rem }
.locked .preview :global(svg) { max-height: 16rem }
