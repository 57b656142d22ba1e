// The sections of the list, as the caller describes them.
import ./units { Extent }

pub type Section {
  pub readonly name: Text,
  pub readonly label_size: Extent,  // How much of the rail's length its label covers.
  pub readonly item_count: Size,
  pub readonly children: List<Section>,
}
  claim @children.is_empty() or @item_count == items_in(@children)

// A section that holds items, such as a letter or a month.
pub fn Section.new(take name: Text, label_size: Extent, item_count: Size) -> Section {
  claim result.name == old name and result.label_size == label_size
  claim result.item_count == item_count and result.children.is_empty()

  Section { name, label_size, item_count, children: [] }
}

// A section that holds other sections, such as a year. Its items are theirs.
pub fn Section.group(take name: Text, label_size: Extent, take children: List<Section>) -> Section
    fails TooManyItems {
  claim fails == (items_in(old children) > 1 << 56)
  claim if succeeds {
    result.name == old name
      and result.label_size == label_size
      and identical(result.children, old children)
      and result.item_count == items_in(old children)
  }

  Section { name, label_size, item_count: count_items(children), children }
}

pub data TooManyItems {}

TooManyItems is Shown {
  fn text(self) -> Text {
    "the sections have more than 2^56 items, which is the most that a Size holds"
  }
}

pub spec fn items_in(sections: [Section]) -> Int { sections.sum(section => section.item_count) }

pub fn count_items(sections: [Section]) -> Size fails TooManyItems {
  claim fails == (items_in(sections) > 1 << 56)
  claim if succeeds { result == items_in(sections) }

  var total: Size = 0
  for section in sections {
    total = Size.of(total + section.item_count) else fail TooManyItems {}
  }

  total
}

// A path has a section's index among its siblings at each level, from the outermost.
pub spec fn section_at(sections: [Section], path: [Int]) -> Section? {
  index = try path.last()
  children_at(sections, path[..path.size - 1]).get(index)
}

pub spec fn children_at(sections: [Section], path: [Int]) -> [Section] {
  index = path.last() else return sections
  section = children_at(sections, path[..path.size - 1]).get(index) else return []
  section.children
}

// Where a section begins in the list: after all that's before its parent, and its earlier siblings.
pub spec fn items_before(sections: [Section], path: [Size]) -> Int {
  index = path.last() else return 0
  parent = path[..path.size - 1]
  siblings = children_at(sections, parent)
  items_before(sections, parent) + items_in(siblings[..min(index, siblings.size)])
}
