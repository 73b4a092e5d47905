h3 { font-size: 1rem }
.agreement, .proposal { --gap: .7rem }
.proposal { padding: 1rem; border: 1px dashed var(--input); border-radius: var(--radius) }
.our-turn { border: 1px solid var(--ring) }
header.row { flex-wrap: nowrap; align-items: start }
header.row > button { flex: none; width: auto }
