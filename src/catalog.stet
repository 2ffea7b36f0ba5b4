// The groups and items to draw, whether they were read from a list or from a sheet.
import ./naming { key_of }

// `groups` holds positions in the catalog's list of groups, in ascending order.
pub data Item { name: Text, groups: List<Size> }

// Groups and items are in the order in which they were first mentioned.
pub data Catalog { groups: List<Text>, items: List<Item> }

// Both readers give this, and choosing groups and shortening keep it.
pub spec fn Catalog.has_distinct_items(self) -> Bool {
  @items.all_distinct(item => key_of(item.name))
}
