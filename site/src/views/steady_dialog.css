/* Only the form inherits this, so that measuring it doesn't restyle every field. */
@property --frame-width { syntax: "*"; inherits: false; }

.steady { --width: min(720px, 100vw - 20px); width: var(--width); max-width: none; }

.steady:has(:global(.field-error), :global(.form-error)) {
  padding-right: 0;
  :global(form) { --frame-width: inherit; width: calc(var(--width) - var(--frame-width)); }
}
