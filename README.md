# Braille Page Preparer

A print-to-braille editor for the terminal. SPEC.md says what it's for.
