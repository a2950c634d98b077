.question { width: min(32rem, 100vw - 24px); max-width: none; }
