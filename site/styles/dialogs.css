dialog.opener { width: min(44rem, 100vw - 2rem); max-width: none; }
.opener .drop-zone.dropping { outline: 2px dashed var(--primary); outline-offset: 8px; }
.opener textarea { field-sizing: fixed; height: 14rem; font-family: var(--letters); font-size: 13px; }
.opener footer { flex-wrap: wrap; }
.verdict { min-height: 2lh; overflow-wrap: anywhere; }
