// All the cutters that a loading works with: those on hand, and then the duplicates that it adds.
import ./minutes { Minutes }
import ./ring { Cutter }
import ./shop { Shop }

pub type Inventory {
  pub readonly cutters: List<Cutter>,
  pub readonly life: List<Minutes>,  // What each one counts as having at minute 0.
  on_hand: Size,
}

pub fn Inventory.new(shop: Shop) -> Inventory {
  Inventory { cutters: shop.cutters, life: shop.life, on_hand: shop.cutters.size }
}

pub fn Inventory.add_duplicate(edit self, shop: Shop, tool: Size) -> Size {
  @cutters.push(shop.new_cutter(tool))
  @life.push(shop.tools[tool].life)
  @cutters.size - 1
}

// From now on the cutter counts as dead, so no loading uses it.
pub fn Inventory.write_off(edit self, id: Size) { @life[id] = 0 }

pub fn Inventory.tool(self, id: Size) -> Size { @cutters[id].tool }

pub fn Inventory.is_duplicate(self, id: Size) -> Bool { id >= @on_hand }

pub fn Inventory.duplicates(self) -> [Cutter] { @cutters[@on_hand..] }
