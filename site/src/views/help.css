.help { width: min(52rem, 100vw - 20px); max-width: none; }
ol { margin: 0; padding-left: 1.4em; font-size: 15px; }
li + li { margin-top: 12px; }
li::marker { font-weight: 700; }
