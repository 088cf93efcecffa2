.tree-name { white-space: nowrap }
