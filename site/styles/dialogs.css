dialog.opener { width: min(44rem, 100vw - 2rem); max-width: none; }
.opener .drop-zone.dropping { outline: 2px dashed var(--primary); outline-offset: 8px; }

.opener textarea {
  field-sizing: fixed;
  height: 14rem;
  font-family: var(--letters);
  font-size: 13px;
}

.opener footer { flex-wrap: wrap; }
.draft-state { min-height: 2lh; overflow-wrap: anywhere; }

dialog.help { width: min(50rem, 100vw - 2rem); max-width: none; }
.help-topics { margin-top: 0.75rem; columns: 20rem; column-gap: 2rem; }
.help-topics section { margin-bottom: 1rem; break-inside: avoid; }
.help-topics h3 { margin-bottom: 0.25rem; color: var(--primary-text); font-size: 1.1rem; }
