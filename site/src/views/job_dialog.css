.part > button { justify-self: start }
p { color: var(--faint) }
textarea { min-height: 0; resize: none; word-break: break-all }
