.share { width: min(34rem, 100vw - 1.5rem); max-width: none }
textarea { max-height: 8rem; font-size: 0.8rem; word-break: break-all }
