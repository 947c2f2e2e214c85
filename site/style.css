@import "stet/look";

@palette { color: #ffc857; gray: cool }

:root {
  --night: #0a0d18;
  --panel: #121728;
  --pole: #ffc857;
  --zero: #6fe3f0;
  --alarm: #ff7d8a;
  --font-math: "STIX Two Text", Cambria, "Times New Roman", "Liberation Serif", serif;
}

body { background: var(--night); }
