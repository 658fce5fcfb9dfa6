pre { max-height: 50vh; overflow-y: auto; font-size: 0.8rem; white-space: pre-wrap; overflow-wrap: anywhere }
