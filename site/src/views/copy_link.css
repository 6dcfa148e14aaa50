.by-hand { display: grid; grid-template-columns: minmax(0, 1fr); gap: 0.85rem }
.by-hand button { justify-self: end }
textarea { max-height: 40vh; word-break: break-all }
