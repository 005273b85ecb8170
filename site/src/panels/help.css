.help { width: min(36rem, 100% - 2rem); font-size: 0.9rem; }
h2 { outline: none; }
