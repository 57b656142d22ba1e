// The sections of the list, as the caller describes them.
import ./units { Extent }

pub type Section {
  pub readonly name: Text,
  pub readonly label_size: Extent,  // How much of the rail's length its label covers.
  pub readonly item_count: Size,
}

// A section that holds items, such as a letter or a month.
pub fn Section.new(take name: Text, label_size: Extent, item_count: Size) -> Section {
  Section { name, label_size, item_count }
}
