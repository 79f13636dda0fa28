.parcel-form { --width: min(720px, 100vw - 20px); width: var(--width); max-width: none; }

/* If reasons bring a scroll bar, it takes its room from the padding and not from the fields. */
.parcel-form:has(:global(.field-error), :global(.form-error)) {
  padding-right: 0;
  form { width: calc(var(--width) - var(--frame-width)); }
}
