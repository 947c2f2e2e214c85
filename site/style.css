@import "stet/look";

@palette { color: #ffc857; gray: cool }

:root {
  --night: #0a0d18;
  --panel: #121728;
  --pole: #ffc857;
  --zero: #6fe3f0;
  --alarm: #ff7d8a;
  --font-math: "STIX Two Text", Cambria, "Times New Roman", "Liberation Serif", serif;
}

.dark {
  --background: var(--night);
  --card: var(--panel);
  --popover: var(--panel);
  --secondary: #1e2540;
  --muted: #1a2036;
  --accent: #262e4d;
  --muted-foreground: #a6aec6;
  --border: #262d45;
}

.panel {
  padding: 10px 14px;
  border: 1px solid var(--border);
  border-radius: 12px;
  background: var(--panel);
}

.panel > header { display: flex; align-items: center; justify-content: space-between; min-height: 28px; }
.panel h2 { margin: 0; font-size: 0.9rem; }
