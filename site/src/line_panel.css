.line-panel { padding-block: 4px; }
.settings { display: flex; flex-wrap: wrap; align-items: center; justify-content: space-between; }
label, .setting { display: flex; align-items: center; gap: 8px; }
label { min-height: 32px; font-weight: 600; }
