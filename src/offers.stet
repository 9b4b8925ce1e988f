// The dotted walls that a puzzle for a panel could have.
import ./grid { Choice }
import ./panel { Mark, Panel, allows }

// A dotted wall that the panel's marks allow, at the first of its copies.
pub type Offer { packed: Size }

fn Offer.at(spot_index: Size, wall: Choice) -> Offer {
  Offer { packed: 4 * spot_index + wall.code }
}

pub fn Offer.spot_index(self) -> Size { @packed >> 2 }

pub fn Offer.wall(self) -> Choice {
  if @packed & 3 == Choice.flat.code { :flat } else { :upright }
}

pub fn Offer.mark(self) -> Mark {
  if @wall() is :flat { :dotted_flat } else { :dotted_upright }
}

// The panel's marks have to be copied.
pub fn offers_for(panel: Panel) -> List<Offer> {
  var offers = List<Offer>()
  panel.each_open_family(
    gap => for wall in [Choice.flat, Choice.upright] {
      if allows(panel.mark_at(gap), wall) {
        offers.push(Offer.at(panel.outline.spot_index(gap), wall))
      }
    }
  )

  offers
}
