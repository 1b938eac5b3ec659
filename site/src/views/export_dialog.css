.export { width: min(920px, 94vw); max-width: none; --code-max-height: 55dvh }
hgroup { margin-bottom: 12px }
footer { margin-top: 14px }
