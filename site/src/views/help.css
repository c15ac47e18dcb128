h2 { outline: none }
h3 { margin-block: 14px 2px; font-size: 0.9rem }
p { margin-block: 0 8px }
pre { flex: none; margin-block: 0 8px }
