.controls { --gap: 0.25rem }
