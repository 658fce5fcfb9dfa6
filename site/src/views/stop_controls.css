.controls { --gap: 0.25rem }
.controls.end { flex-wrap: wrap; justify-content: end }
