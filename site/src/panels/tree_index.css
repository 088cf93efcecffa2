.tree-index { width: min(60rem, 100vw - 1rem); max-width: none; height: 90dvh }

header { display: flex; align-items: center; justify-content: space-between }
