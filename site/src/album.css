.pages { display: grid; grid-template-columns: repeat(auto-fill, minmax(min(100%, 27rem), 1fr)); gap: 2.5rem }

/* A full album has thousands of shapes, so only the prints on the screen are painted. */
@media screen {
  .pages :global(.scene) { content-visibility: auto }
}

@media print {
  .pages { display: block; padding: 0; background: none }

  /* The padding keeps a tilted print's top corner off the sheet before. */
  .pages :global(.photograph) { margin-bottom: 1.5rem; padding-top: .5rem }
}
