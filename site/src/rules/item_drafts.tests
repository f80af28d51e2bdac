test "an item that's opened for editing is saved as it was" (claimed: money.Amount, wear: Rate) {
  item = Item { name: "Rug", category: "Flooring", claimed, wear, is_agreed: each(false, true) }
  expect ItemDraft.from(item).item() == item
}

test "spaces around what's typed are dropped, and blank wear is none" {
  draft = ItemDraft { name: " Rug ", category: " Flooring ", claimed: " 80 ", wear: " " }
  expect draft.item() == Item { name: "Rug", category: "Flooring", claimed: 80_00, wear: 0 }
}

test "a draft is quoted as it was typed, without its blanks" {
  expect ItemDraft { name: "Rug", claimed: each("80", "£80"), wear: each("5", "5%") }.in_words()
    == "Rug, £80, 5% wear"
  expect ItemDraft { category: "Art" }.in_words() == "Art"
  expect ItemDraft { name: "Rug", is_agreed: true }.in_words() == "Rug, agreed"
}
