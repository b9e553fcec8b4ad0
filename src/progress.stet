// Finds the progress that a line declares, and remembers what the bot has had before.
import ./patterns { Pattern }
import ./stamps

// Something gained, such as the item "lamp" or the level "3".
pub data Item { kind: Text, name: Text }

pub fn usual_pattern() -> Pattern {
  Pattern { before: "PROGRESS:", kind: "item", after: "", is_deniable: true }
}

// Returns every item that `line` declares, from left to right.
pub fn items_in(line: Str, pattern: Pattern, stripper: stamps.Stripper) -> List<Item> {
  var items = List<Item>()
  pattern.each_name(line, stripper, name => items.push(Item { kind: pattern.kind, name }))
  items
}

// Every item that the bot has ever had. Nothing is forgotten, so nothing is new twice.
pub type Collection { pub readonly items: Set<Item> = Set() }

pub fn Collection.new() -> Collection { Collection {} }

// Adds the items, and returns the last of them that was new.
pub fn Collection.add(edit self, gained: [Item]) -> Item? {
  claim (result is none) == every item in gained { (old @items).has(item) }
  claim if result is some(item) { gained.has(item) and not (old @items).has(item) }
  claim every item: Item {
    @items.has(item) == ((old @items).has(item) or gained.has(item))
  }

  var newest: Item? = none
  for item in gained {
    if @items.add(item) { newest = item }
  }

  newest
}
