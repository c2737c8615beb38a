.blurb { max-width: 46rem; font-size: 1.05rem; white-space: pre-line; overflow-wrap: anywhere }
.season { overflow-wrap: anywhere }
