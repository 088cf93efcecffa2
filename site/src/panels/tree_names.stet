import ../park

// No line breaks between a tree's name and its number.
pub view WholeName(name: Str) { <span class="tree-name">{name}</span> }

// The same, for each tree that a text mentions.
pub view WholeNames(text: Str) {
  for at, piece in cut_at_names(text) key at {
    if at % 2 == 1 { <WholeName name={piece}/> } else { {piece} }
  }
}

// Every second piece is a tree's name.
fn cut_at_names(text: Str) -> List<Text> {
  for tree in park.tree_ids {
    name = park.tree_name(tree)
    if text.cut_text(name) is (before, some(after)) {
      return cut_at_names(before) + [name] + cut_at_names(after)
    }
  }

  [text]
}

expect cut_at_names("For Oak 30 and Apple 1") == ["For ", "Oak 30", " and ", "Apple 1", ""]
